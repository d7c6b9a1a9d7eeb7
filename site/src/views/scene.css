.scene { position: relative; display: grid; grid-template-columns: 100%; border-radius: 12px; overflow: clip; user-select: none }
.scene > svg { grid-area: 1 / 1; width: 100%; max-width: none; height: auto }
.action { will-change: transform }
.car { pointer-events: none }

.caption {
  position: absolute;
  inset: 10px 10px auto;
  width: fit-content;
  margin: 0 auto;
  padding: 7px 16px;
  font-weight: 600;
  text-align: center;
  background: #0e111eee;
  border: 1px solid var(--gold);
  border-radius: 18px;
  pointer-events: none;
}

@media (max-width: 600px), (max-width: 720px) and (max-height: 500px) {
  .scene { container-type: inline-size }

  .scene > svg {
    width: calc(100% * var(--all-columns) / var(--columns));
    margin-left: calc(-100% * var(--first-column) / var(--columns));
  }
}

@media (max-width: 600px), (orientation: landscape) and (max-width: 980px) and (max-height: 500px) {
  .caption { top: 4px; padding: 4px 10px; font-size: 0.75rem }
}

/* The crop makes the picture taller, and all of it still has to fit. */
@media (orientation: landscape) and (max-width: 720px) and (max-height: 500px) {
  .scene { width: min(100%, var(--lot-width) * var(--columns) / var(--all-columns)); margin-inline: auto }
}
