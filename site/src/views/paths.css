polyline, rect { fill: none; pointer-events: none; stroke-linecap: round; stroke-linejoin: round }
.wanted-way, .asked-way { stroke: #ffb347; stroke-width: 16; stroke-dasharray: 1 44 }
.asked-way { stroke: #7cc4ff }

.preview { color: #8ff0bd }
.preview.blocked { color: #ff6b5e }
.preview polyline { stroke: currentColor; stroke-width: 14 }
.preview rect { fill: currentColor; fill-opacity: 0.035; stroke: currentColor; stroke-opacity: 0.3; stroke-width: 4 }
