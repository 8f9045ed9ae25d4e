.controls { grid-area: controls; display: grid; gap: 0.7rem; padding: 0.8rem 1rem; }
.row { flex-wrap: nowrap; --gap: 0.9rem; }
.play { width: 6.6rem; height: 2.8rem; border-radius: 2rem; font-size: 1.05rem; font-weight: 600; }
.tools { --gap: 0.1rem; }
