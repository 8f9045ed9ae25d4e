@import "stet/look";

@palette { color: #c9d36a; gray: warm }

:root {
  color-scheme: dark;
  --font-heading: "Iowan Old Style", "Palatino Linotype", Palatino, Georgia, serif;
  --font-size: 14px;
  --panel: #1d2118;
  --well: #14170f;
  --line: #ffffff1c;
  --alarm: light-dark(#c0281c, #ff9484);
  --cream: #f4efd9;
}

/* Each branch has a color, which its olives, path, nets and notes share. */
.kalamata { --tint: light-dark(#6d3577, #d9aef2); }
.picual { --tint: light-dark(#3d6b1c, #c1e07a); }
.arbequina { --tint: light-dark(#a8500f, #ffc670); }
.cerignola { --tint: light-dark(#14657a, #86dbe6); }
.silent { --tint: light-dark(#6d695c, #b4b2ab); }

body { background: var(--panel); }

main {
  display: grid;
  grid-template:
    "masthead stage" auto
    "controls stage" auto
    "inspector stage" minmax(0, 1fr)
    "timeline timeline" auto / 19.5rem minmax(0, 1fr);
  height: 100dvh;
  min-height: 34rem;
}

.masthead { grid-area: masthead; padding: 1rem 1rem 0; }
h1 { margin: 0; color: var(--cream); font-size: 1.55rem; font-weight: 500; }
h1 em { color: #c9d36a; }

.slider { flex: 1; gap: 0.1rem; }
.slider span { display: flex; justify-content: space-between; }
.slider output { color: var(--muted-foreground); font-variant-numeric: tabular-nums; }
.slider input { width: 100%; }

.segmented { display: flex; width: 100%; }
.segmented button { flex: 1; }

.timeline { grid-area: timeline; container-type: inline-size; min-width: 0; background: var(--well); }

dialog.help { width: min(46rem, 100vw - 2rem); }
dialog.help h2 { outline: none; }

/* Notices stay clear of the timeline. */
.toasts { --toasts-inset: 1rem 1rem auto auto; }

/* In a low window, the side panel needs the whole height. */
@media (max-height: 44rem) {
  main { grid-template-areas: "masthead stage" "controls stage" "inspector stage" "inspector timeline"; }
}

/* It does in a taller one too if there are four lanes, so long as they have room beside it. */
@media (max-height: 63rem) and (min-width: 80rem) {
  main:has(.lane ~ .lane ~ .lane ~ .lane) {
    grid-template-areas: "masthead stage" "controls stage" "inspector stage" "inspector timeline";
  }
}

/* Here the proposal takes three rows, which would leave a low window little of the grove. */
@media (max-width: 63rem) {
  main { min-height: 40rem; }
}

@media (max-width: 52rem) {
  main {
    grid-template: "masthead" "controls" "stage" "timeline" "inspector" / minmax(0, 1fr);
    align-content: start;
    height: auto;
  }

  /* The lanes stay next to the grove, and the proposal next to a branch's panel. */
  .timeline { display: flex; flex-direction: column-reverse; }
}
