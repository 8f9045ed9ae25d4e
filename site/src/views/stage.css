.stage { grid-area: stage; position: relative; overflow: hidden; user-select: none; }

#grove { position: absolute; inset: 0; width: 100%; height: 100%; will-change: transform; touch-action: none; }

/* The picture works out for itself what a press is on. */
.piece { outline: none; pointer-events: none; }
.stage :global(.highlight) { visibility: hidden; }
.selected :global(.highlight), .piece:focus :global(.highlight) { visibility: visible; }

.stage :global(text) {
  fill: var(--tint);
  stroke: var(--paper);
  stroke-width: 3;
  stroke-linejoin: round;
  paint-order: stroke;
  font-size: 13px;
  font-weight: 700;
  text-anchor: middle;
  dominant-baseline: central;
}

.previewing :global(.net), .previewing :global(.flight) { opacity: 0.5; }
.superseded :global(text) { visibility: hidden; }

.morning {
  color-scheme: light;
  --paper: #fdf8e8;
  --zenith: #bfdfe2; --midsky: #eef0dc; --horizon: #fde5bd;
  --sun: #fffdf0; --sun-place: 905px 300px; --starlight: 0;
  --sea: #b3d6d2; --hill: #d0d3a2; --stone: #dfc79c;
  --leaf: #566f43; --leaf-light: #8fa56f; --bark: #6b5238;
}

.dusk {
  color-scheme: dark;
  --paper: #33203f;
  --zenith: #292350; --midsky: #66365f; --horizon: #c4644f;
  --sun: #ffc382; --sun-place: 905px 398px; --starlight: 0.25;
  --sea: #553862; --hill: #422d49; --stone: #61434c;
  --leaf: #232a2c; --leaf-light: #5b6048; --bark: #1f161c;
}

.night {
  color-scheme: dark;
  --paper: #0e1a2c;
  --zenith: #08101f; --midsky: #13263f; --horizon: #27486a;
  --sun: #9db4cc; --sun-place: 930px 190px; --starlight: 0.7;
  --sea: #122a44; --hill: #14252f; --stone: #2b3945;
  --leaf: #1d3a38; --leaf-light: #3d625a; --bark: #3b3d42;
}

@media (max-width: 52rem) {
  /* A finger can't scroll the page from the grove, so it never fills the screen. */
  .stage { width: 100%; max-height: 78dvh; aspect-ratio: 1080 / 600; }
}

@media (max-width: 34rem) {
  .stage :global(text) { font-size: 24px; }
}
