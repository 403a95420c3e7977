.glow { opacity: 0 }
.in-camp .glow { opacity: 0.3; transition: opacity 1s }
.feet { fill: #b08a3c }
.case { stroke: #26130a; stroke-width: 1.2; stroke-linejoin: round }
.face { fill: currentColor; stroke: #26130a; stroke-width: 1.5 }
.slot { stroke: #0004; stroke-width: 1.5 }
.scale { stroke: #0005; stroke-width: 14; stroke-dasharray: 1 7 }
.rod { stroke: #eef1f3; stroke-width: 3; stroke-linecap: round }
.rod-shadow { stroke: #0007; stroke-width: 4 }
.weight path { stroke: #4d3610; stroke-linejoin: round }
.weight circle { fill: #6b4d18 }
.spark { stroke: currentColor; stroke-width: 2.5; stroke-linecap: round }
text { text-anchor: middle; font-family: var(--font-heading) }
.serial { fill: #2b1a08; font-size: 16px; font-weight: 700 }
.tempo { fill: #f3e2c0; font-size: 19px }
