/* layouts.css shows the sign where it crops the street off. It stands on the lawn below the west
   lanes, and is measured by the picture's width so that it stays there at any size. */
.street-sign {
  position: absolute;
  inset: auto auto 1.5cqw 0;
  display: none;
  gap: 0.6cqw;
  max-width: 35cqw;
  overflow: clip;
  padding: 1cqw 2cqw 1cqw 1.2cqw;
  font: 600 3.3cqw/1.2 var(--font-sans);
  white-space: nowrap;
  background: #0e111eee;
  border: 1px solid var(--gold);
  border-left: 0;
  border-radius: 0 2cqw 2cqw 0;
  pointer-events: none;
}

p, ul, li { margin: 0; padding: 0 }
b { color: var(--gold) }
ul { display: flex; justify-content: end; gap: 1cqw; font-size: 0.85em; font-weight: 800; list-style: none }
.wanted { padding: 0 0.4em; color: #10131f; background: #fff; border-radius: 0.3em }
.blocker { min-width: 1.2em; color: #fff; text-align: center; background: #e0362f; border-radius: 50% }
