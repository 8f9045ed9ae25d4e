.controls { grid-area: controls; display: grid; gap: 0.7rem; padding: 0.8rem 1rem; }
.row { flex-wrap: nowrap; --gap: 0.9rem; }
.tools { --gap: 0.1rem; }
.slider { flex: 1; }
