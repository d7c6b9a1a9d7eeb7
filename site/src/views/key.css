.key { display: grid; gap: 4px; font-size: 0.82rem; color: var(--muted-foreground) }
ul { display: flex; flex-wrap: wrap; gap: 4px 20px; margin: 0; padding: 0; list-style: none }
li { display: flex; align-items: center; gap: 7px; margin: 0 }
p { margin: 0 }

i { flex: none; min-width: 26px; height: 16px; border-radius: 5px; font: 700 0.7rem/16px var(--font-sans); text-align: center }
.open { background: #7fe3b01c; border: 1.5px solid #7fe3b0 }
.in-the-way { border: 1.5px dashed #ffb347 }
.cross { min-width: 16px; color: #fff; background: #e0362f; border-radius: 50% }
.time { padding: 0 5px; color: #10131f; background: hsl(100 90% 76%) }
.rung { color: #fff; background: #10131f; border-radius: 8px; outline: 1.5px solid #fff }
.asked { color: #fff; background: #1763ad }
