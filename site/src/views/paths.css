.arc, .ticks { fill: none; stroke: var(--tint); stroke-linecap: round; stroke-linejoin: round; }
.arc { stroke-width: 1.3; opacity: 0.55; }
.ticks { stroke-width: 1.6; opacity: 0.9; }

.beat circle { fill: var(--paper); stroke: var(--tint); stroke-width: 1.3; }
g.beat text { font-size: 10px; stroke: none; }
