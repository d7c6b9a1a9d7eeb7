.scene { position: relative; border-radius: 12px; overflow: hidden; user-select: none }
.scene > svg { display: block; width: 100%; height: auto; max-width: none }
.scene > .action { position: absolute; inset: 0; will-change: transform }
.car { pointer-events: none }
