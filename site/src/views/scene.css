.scene { position: relative; display: grid; grid-template-columns: 100%; border-radius: 12px; overflow: clip; user-select: none }
.scene > svg { grid-area: 1 / 1; width: 100%; max-width: none; height: auto }
.action { will-change: transform }
.car { pointer-events: none }

.caption {
  position: absolute;
  inset: 10px 10px auto;
  width: fit-content;
  margin: 0 auto;
  padding: 7px 16px;
  font-weight: 600;
  text-align: center;
  background: #0e111eee;
  border: 1px solid var(--gold);
  border-radius: 18px;
  pointer-events: none;
}
