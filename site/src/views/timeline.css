/* Crowded lanes scroll, and leave the grove its room. */
.scroller { max-height: 45dvh; overflow: auto; scroll-padding-top: 1.5rem; }
.lanes { --label-width: 8.5rem; position: relative; min-width: 59rem; margin: 0 1rem 0.7rem 0; user-select: none; }

.ruler { position: sticky; top: 0; z-index: 3; height: 1.5rem; margin-left: var(--label-width); background: var(--well); }
.ruler span { position: absolute; top: 0.15rem; translate: -50%; color: var(--muted-foreground); font-size: 0.85rem; }

.sweep { position: absolute; inset: 1.4rem 0 0 var(--label-width); overflow: hidden; pointer-events: none; }
.playhead { height: 100%; border-left: 2px solid var(--cream); opacity: 0.7; will-change: translate; }

@media (max-width: 52rem) {
  .scroller { max-height: none; }
  .lanes { --label-width: 2.3rem; min-width: 53rem; }
}
