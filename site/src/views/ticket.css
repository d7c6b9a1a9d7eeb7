.ticket {
  color: #2b2118;
  background: #f7ecd2;
  border-radius: 10px;
  border-top: 6px solid #b3262f;
  box-shadow: 0 8px 24px #0007;
  animation: deal 0.18s ease-out;
}

@keyframes deal { from { transform: translateY(-8px) rotate(-1.5deg); opacity: 0.3 } }
@media (prefers-reduced-motion: reduce) { .ticket { animation: none } }

header { display: flex; align-items: center; justify-content: space-between; gap: 8px; padding: 10px 16px 0 }
h2 { font-size: 1.2rem; color: inherit; margin: 0 }
small { color: #65543f }
.serial { font: 700 0.8rem ui-monospace, monospace; letter-spacing: 0.1em; color: #b3262f }
.stamp { margin-inline-start: 8px; padding: 1px 8px; font-size: 0.75rem; font-weight: 700; white-space: nowrap; color: #fff; background: #10131f; border-radius: 1em }
header :global(.car-picture) { width: 76px }

blockquote { margin: 0; padding: 10px 16px 12px; border: 0; color: inherit; font: italic 1.2rem/1.3 var(--font-heading) }
.pencil { margin: -4px 0 0; padding: 0 16px 10px; font-weight: 700; color: #27508f }

footer { display: grid; gap: 8px; padding: 10px 16px 12px; border-top: 2px dashed #cdbb94; font-size: 0.9rem }
footer p { margin: 0 }
.refused { color: #a81f28; font-weight: 600 }
.row { gap: 6px }
button { padding-inline: 9px; color: #2b2118; background: #fffaf0; border: 1px solid #8f7c58 }
button:hover:enabled { background: #fff }
button:focus-visible { outline: 2px solid #27508f }
