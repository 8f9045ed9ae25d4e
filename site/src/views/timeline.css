.scroller { overflow-x: auto; }
.lanes { --label-width: 8.5rem; position: relative; min-width: 60rem; margin: 0 1rem 0.7rem 0; user-select: none; }

.ruler { position: relative; height: 1.5rem; margin-left: var(--label-width); }
.ruler span { position: absolute; top: 0.15rem; translate: -50%; color: var(--muted-foreground); font-size: 0.85rem; }

.sweep { position: absolute; inset: 1.4rem 0 0 var(--label-width); overflow: hidden; pointer-events: none; }
.playhead { height: 100%; border-left: 2px solid var(--cream); opacity: 0.7; will-change: translate; }

@media (max-width: 52rem) {
  .lanes { --label-width: 2.3rem; min-width: 50rem; }
}
