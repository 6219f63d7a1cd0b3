.overlap { width: var(--overlap-width, 2rem); height: auto; flex: none; overflow: visible }
circle { color: var(--primary-text); fill: currentColor; fill-opacity: 0.08; stroke: currentColor; stroke-width: 1.5px; vector-effect: non-scaling-stroke }
.theirs { color: var(--warning-mark) }
path { fill: var(--primary) }
