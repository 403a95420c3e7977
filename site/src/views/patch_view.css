rect { fill: transparent; outline: none; -webkit-tap-highlight-color: transparent }
rect:focus-visible { stroke: #f5cf86; stroke-width: 2 }
.handle { cursor: pointer }
.label { cursor: grab }
.selected { stroke: #f5cf86; stroke-width: 1.5; stroke-dasharray: 5 4 }
.plank { cursor: ew-resize }

@media (hover: hover) {
  .handle:hover { fill: #ffffff0a }
}
