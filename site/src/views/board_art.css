.plank { stroke: #5c3d1a; stroke-width: 1.2 }
.tag { fill: #4a2c14 }
.letter { fill: #f6e3bd; font: 700 15px var(--font-heading); text-anchor: middle }
.wrapper { fill: #9c3a30 }
.lid { stroke: #eef2f4; stroke-width: 1.5 }
.tab { fill: none; stroke: #56616a; stroke-width: 1.6 }
