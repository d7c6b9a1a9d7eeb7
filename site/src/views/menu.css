.menu { display: grid; gap: 12px }
h2 { margin: 0; font: 700 1.9rem/1.1 var(--font-heading) }
h3 { margin: 8px 0 -2px; font: 700 0.72rem var(--font-sans); letter-spacing: 0.12em; text-transform: uppercase; color: var(--gold) }
p { margin: 0; color: #c3c8d9 }
blockquote { margin: 0; padding: 0; border: 0; font: italic 1.1rem var(--font-heading); color: var(--gold) }

.occasion {
  display: flex;
  align-items: center;
  justify-content: space-between;
  gap: 8px;
  padding: 12px 14px;
  text-align: start;
  color: #2b2118;
  background: #f7ecd2;
  border-radius: 10px;
  border-inline-start: 6px solid #b3262f;
  transition: translate 0.12s;
}

.occasion:hover { background: #fff8e6; translate: 4px 0 }
.occasion > span { display: grid; gap: 2px }
.occasion strong { font: 700 1.15rem var(--font-heading) }
.occasion small { color: #65543f }
.best { font-size: 0.82rem; text-align: end; white-space: nowrap }
.best :global(.stars) { font-size: 1.15rem }
