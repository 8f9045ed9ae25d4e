/* The colors come from the hour, in stage.css. */
.scenery { position: absolute; inset: 0; width: 100%; height: 100%; }

.zenith { stop-color: var(--zenith); }
.midsky { stop-color: var(--midsky); }
.horizon { stop-color: var(--horizon); }
.halo { stop-color: var(--sun); }
.sun { translate: var(--sun-place); }
.disc { fill: var(--sun); }

.stars, .clouds, .glints, .furrows, .stone, .turf { fill: none; stroke-linecap: round; }
.stars { stroke: white; stroke-width: 1.6; opacity: var(--starlight); }
.clouds { stroke: light-dark(#fff, #ffffff18); stroke-width: 20; opacity: 0.4; }
.glints { stroke: var(--sun); stroke-width: 2.5; opacity: 0.5; }

.sea { fill: var(--sea); }
.hill.far { fill: color-mix(in oklab, var(--hill), var(--midsky) 55%); }
.hill.near { fill: var(--hill); }
.village { fill: color-mix(in oklab, var(--stone), var(--hill) 25%); }
.furrows { stroke: var(--leaf); stroke-width: 5; stroke-dasharray: 1 17; opacity: 0.25; }
.cypress { fill: color-mix(in oklab, var(--hill), var(--leaf) 45%); }

.trunk { fill: color-mix(in oklab, var(--bark), var(--hill) 30%); }
.crown { fill: color-mix(in oklab, var(--leaf), var(--hill) 50%); }
.foliage { fill: color-mix(in oklab, var(--leaf-light), var(--sun) 22%); opacity: 0.8; }
.canopy.far { fill: var(--leaf-light); }
.canopy.near { fill: var(--leaf); }

.grass { fill: color-mix(in oklab, var(--leaf-light), var(--hill) 40%); }
.mortar { fill: color-mix(in oklab, var(--stone), black 9%); }
.stone { stroke: var(--stone); stroke-width: 10.5; }
.turf { stroke: var(--leaf-light); stroke-width: 4; stroke-linejoin: round; }
