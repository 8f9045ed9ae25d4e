.ripple { fill: var(--tint); fill-opacity: 0.2; stroke: var(--tint); stroke-width: 1.5; }
.ripple, .olive { pointer-events: none; }
