g, text { pointer-events: none }
text { font: 800 66px var(--font-sans); text-anchor: middle; dominant-baseline: central }
.valet text { fill: #fff }
.bubble path { fill: #fffaf0 }
.bubble text { fill: #17623b; font-size: 70px }
.bubble.melting path { fill: #d6352b }
.bubble.melting text { fill: #fff }
.thanks { fill: #8ff0ae; font-size: 150px; text-anchor: start; stroke: #10131f; stroke-width: 20; paint-order: stroke }
.thanks.stingy { fill: #ff8f84 }
