/* Its height is fixed, so that nothing shifts under a press or a drag. */
.proposal {
  display: flex;
  align-items: center;
  gap: 0.5rem;
  height: 3.3rem;
  padding: 0 1rem;
  border-block: 1px solid var(--line);
}

.keep { flex: none; margin-right: 0.5rem; white-space: nowrap; }
.answers { display: flex; gap: 0.5rem; }
.note-tools { display: flex; gap: 0.25rem; margin-right: 0.25rem; }

.message { display: flex; flex: 1; flex-wrap: wrap; align-items: center; gap: 0.15rem 0.5rem; max-height: 100%; overflow-y: auto; }
p { margin: 0; color: var(--muted-foreground); }
strong { color: var(--cream); }
.refusal { color: var(--alarm); }

@container (max-width: 64rem) {
  .proposal { height: 4.4rem; }
}

/* Where the words would be squeezed, they get a row of their own. These sizes are in ems, since a
   touch screen has larger words and buttons. */
@container (max-width: 64em) {
  .proposal {
    display: grid;
    grid-template: "message message message" minmax(0, 1fr) "keep tools answers" 2.75em / auto auto 1fr;
    row-gap: 0.25rem;
    height: 7em;
    padding-block: 0.35rem;
  }

  .message { grid-area: message; line-height: 1.3; }
  .keep { grid-area: keep; }
  .note-tools { grid-area: tools; }
  .answers { grid-area: answers; justify-self: end; }
}

@container (max-width: 43em) {
  .proposal {
    grid-template: "message message" minmax(0, 1fr) "keep tools" auto "answers answers" 2.75em / auto 1fr;
    height: 11.25em;
  }
}
