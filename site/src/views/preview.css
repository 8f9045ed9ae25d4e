.preview { --tint: light-dark(#1b2a55, #ffffff); pointer-events: none; }
.refused, .taken-down { --tint: var(--alarm); }

.new-arc, .rails { fill: none; stroke: var(--tint); stroke-linecap: round; }
.new-arc { stroke-width: 2.2; stroke-dasharray: 6 6; }
.rails { stroke-dasharray: 1 4; }
.new-bounce { fill: var(--paper); stroke: var(--tint); stroke-width: 2.5; }

.clash { fill: var(--tint); stroke: var(--paper); stroke-width: 2.2; stroke-linecap: round; }
