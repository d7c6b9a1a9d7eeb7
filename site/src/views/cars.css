.beam { pointer-events: none }
.shadow { fill: #0005; stroke: #0003; stroke-width: 26 }
.body { stroke: #fff6; stroke-width: 5 }
.glass { fill: #141c2b }
.creases { fill: none; stroke: #0003; stroke-width: 6; stroke-linecap: round }
.headlamps { stroke: #fff6d6; stroke-width: 14; stroke-linecap: round }
.tail-lamps { stroke: #8d1f1f; stroke-width: 12; stroke-linecap: round }
.tail-lamps.forward { stroke: #ff4438; stroke-width: 16 }
.tail-lamps.backward { stroke: #fff; stroke-width: 18 }

.car-picture { flex: none; height: auto }
