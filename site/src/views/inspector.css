.inspector {
  grid-area: inspector;
  display: grid;
  align-content: start;
  gap: 0.5rem;
  padding: 0.7rem 1rem;
  overflow-y: auto;
  border-top: 1px solid var(--line);
  outline: none;
}

header { display: flex; align-items: center; justify-content: space-between; }
h2 { margin: 0; color: var(--tint); font-size: 1.35rem; font-weight: 500; }

ol { display: grid; gap: 0.7rem; padding-left: 1.2rem; }
ol, li, p { margin: 0; color: var(--muted-foreground); }
strong { color: var(--cream); }

.pair { display: grid; grid-template-columns: auto auto; gap: 0.5rem; }

/* Here it's the foot of the page, which would jump if a press chose a shorter panel. */
@media (max-width: 52rem) {
  .inspector { height: 20.5em; }
}
