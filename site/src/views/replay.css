.trail { fill: none; stroke: #ffe2a0; stroke-width: 14; stroke-linecap: round; stroke-linejoin: round; stroke-opacity: 0.2 }
.trail.homeward { stroke: #ff6a5a }
.trail.fresh { stroke-width: 22; stroke-opacity: 0.85 }

.replay { display: flex; align-items: center; gap: 14px }
.replay button { flex: none; width: 11.5rem }
.replay input { flex: 1; min-width: 0 }
