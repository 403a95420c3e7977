.plank { stroke: #5c3d1a; stroke-width: 1.2 }
.tag { fill: #4a2c14 }
.letter { fill: #f6e3bd; font: 700 15px var(--font-heading); text-anchor: middle }
.wrapper { fill: #9c3a30 }
.lid { stroke: #eef2f4; stroke-width: 1.5 }
.tab { fill: none; stroke: #56616a; stroke-width: 1.6 }
.hold rect { fill: #0d1616b3; stroke: #e6dcc655 }
.hold text { fill: #e6dcc6; font-size: 16px; text-anchor: middle }
.hold.on rect { fill: #e6dcc6 }
.hold.on text { fill: #16120e; font-weight: 600 }
.clamp { fill: none; stroke-linecap: round }
.post { stroke: #77838c; stroke-width: 6 }
.screw { stroke: #d5dbdf; stroke-width: 4 }
.jaw { stroke: #d8483a; stroke-width: 8 }
