.pavement { fill: #4d515c; stroke: #a9a69f; stroke-width: 0.16 }
.flagstones { stroke: #0002; stroke-width: 0.58; stroke-dasharray: 0.04 0.9 }
.center-line { stroke: #d8b95a; stroke-width: 0.1; stroke-dasharray: 1.6 1.4 }

.bay-stand, .bay-curb { fill: none }
.bay-stall { fill: #0001; stroke: #f3efe277; stroke-width: 9 }
.bay-aisle { fill: none; stroke: #f3efe244; stroke-width: 7; stroke-dasharray: 26 30 }
.bay-fire_lane { fill: #e2503f22; stroke: #f0705fbb; stroke-width: 9 }

.paint { fill: #f3efe277; font: 700 84px var(--font-sans); letter-spacing: 10px; text-anchor: middle; dominant-baseline: central }
.paint.fire { fill: #f58b7cdd; font-size: 62px; letter-spacing: 6px }
.arrow { fill: none; stroke: #f3efe255; stroke-width: 18; stroke-linecap: round; stroke-linejoin: round }

.hedge { stroke: #24502f; stroke-width: 84; stroke-linecap: round }
.hedge-leaves { stroke: #3f7d45; stroke-width: 62; stroke-linecap: round; stroke-dasharray: 1 66 }
.tree-0 .crown { fill: #2c6238 }
.tree-1 .crown { fill: #47803f }
.tree-2 .crown { fill: #2f6b58 }
