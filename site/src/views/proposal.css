/* Its height is fixed, so that the lanes never shift under a note that's being dragged. */
.proposal {
  display: flex;
  align-items: center;
  gap: 0.5rem;
  height: 3.3rem;
  padding: 0 1rem;
  border-block: 1px solid var(--line);
}

.keep { flex: none; margin-right: 0.5rem; white-space: nowrap; }
.note-tools { display: flex; gap: 0.25rem; margin-right: 0.25rem; }

.message { display: flex; flex: 1; flex-wrap: wrap; align-items: center; gap: 0.15rem 0.5rem; max-height: 100%; overflow-y: auto; }
p { margin: 0; color: var(--muted-foreground); }
strong { color: var(--cream); }
.refusal { color: var(--alarm); }

@container (max-width: 64rem) {
  .proposal { height: 4.4rem; }
}

@media (max-width: 52rem) {
  .proposal { flex-wrap: wrap; justify-content: end; height: auto; padding-block: 0.7rem; }
  /* A branch's panel is below, and its buttons mustn't shift between presses that add up. */
  .steady { align-content: start; min-height: 9rem; }
  .keep { margin-right: auto; }
  .message { flex-basis: 100%; max-height: none; }
}
