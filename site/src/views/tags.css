.tag { pointer-events: none }
.label { stroke: #10131f; stroke-width: 7 }
text { fill: #10131f; font: 800 72px var(--font-sans); text-anchor: middle; dominant-baseline: central }
text.call { font-size: 60px }
.label.rung { fill: #10131f; stroke: #fff; stroke-width: 12 }
text.rung { fill: #fff }
.label.asked { fill: #1763ad; stroke: #cfe8ff }
text.asked { fill: #fff; font-size: 46px }

.reserved { fill: #fff1; stroke: #fff7; stroke-width: 7; stroke-dasharray: 20 20 }
.ring { fill: none; stroke-width: 18 }
.ring.in_hand { stroke: #8ff0bd; stroke-width: 24 }
.ring.wanted { stroke: #ffb347 }
.ring.asked { stroke: #7cc4ff }
.ring.blocker { stroke: #ff5548 }

.cross circle { fill: #e0362f; stroke: #fff; stroke-width: 7 }
.cross path { stroke: #fff; stroke-width: 14; stroke-linecap: round }
