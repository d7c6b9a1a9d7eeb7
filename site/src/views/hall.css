.windows { stroke: #ffe3a3; stroke-width: 18; stroke-dasharray: 170 90 }
.ropes { stroke: #e9b949; stroke-width: 12 }
