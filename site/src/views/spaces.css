.space { outline: none; cursor: pointer }
.space.idle { cursor: default }
.target { fill: transparent }
.glow { fill: none; stroke-width: 8 }
text { font: 600 66px var(--font-sans); text-anchor: middle; dominant-baseline: central; fill: #fff4 }

.open .glow { fill: #7fe3b01c; stroke: #7fe3b0aa }
.open text { fill: #a8f0cc }
.open:hover .glow { fill: #7fe3b055 }
.in-the-way .glow { fill: #ffb34710; stroke: #ffb34799; stroke-dasharray: 22 22 }
.in-the-way text { fill: #ffc877 }
.bring-up .glow { stroke: #7cc4ffaa }
.bring-up:hover .glow { fill: #7cc4ff55 }
.cut-off:hover .glow { stroke: #ff6b5e }
.taken:hover .glow { fill: #fff3 }
.space:focus-visible .target { stroke: #fff; stroke-width: 20 }
