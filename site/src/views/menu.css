.menu { display: grid; gap: 12px }
h2 { font-size: 1.6rem; line-height: 1.15; margin: 0 }
p { margin: 0 0 4px; color: var(--muted-foreground) }

.occasion {
  display: grid;
  gap: 2px;
  padding: 12px 16px;
  text-align: start;
  color: #2b2118;
  background: #f7ecd2;
  border-radius: 10px;
  border-inline-start: 6px solid #b3262f;
  transition: translate 0.12s;
}

.occasion:hover { background: #fff8e6; translate: 4px 0 }
.occasion strong { font: 700 1.15rem var(--font-heading) }
.occasion small { color: #65543f }
