.wood { fill: var(--bark); stroke: var(--bark); stroke-width: 1.5; }
.leaves { fill: var(--leaf); }
.leaves.pale { fill: var(--leaf-light); }

.fruit { fill: var(--tint); stroke: color-mix(in oklab, var(--tint), black 35%); }
.shine { fill: white; opacity: 0.55; }

.bag { fill: var(--tint); fill-opacity: 0.16; stroke: var(--tint); }
.mesh { fill: none; stroke: var(--tint); stroke-width: 0.9; }
.cord { fill: none; stroke: var(--tint); stroke-width: 3.2; }
.knot { fill: var(--paper); stroke: var(--tint); stroke-width: 2.2; }

.highlight { fill: var(--tint); stroke: var(--tint); stroke-width: 20; stroke-linecap: round; opacity: 0.22; }
