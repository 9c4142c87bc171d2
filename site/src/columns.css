.board {
  display: grid;
  grid-template-columns: minmax(0, 1fr) minmax(0, 1.65fr) minmax(0, 1.1fr) minmax(0, 1fr);
  gap: 0.9rem;
  min-height: min(30rem, 60vh);
}

section {
  display: flex;
  flex-direction: column;
  gap: 0.6rem;
  padding: 0.75rem;
  border-radius: 0.75rem;
  background: var(--tray);
}

header { display: flex; align-items: center; gap: 0.5rem; min-height: 2rem; padding-inline: 0.2rem }
h2 { margin: 0; font: 600 1.25rem var(--font-heading) }

/* The list fills its column, so that a card can be dropped anywhere in it. */
.drop-area { display: grid; flex: 1; grid-template-columns: minmax(0, 1fr) }
.drop-area > * { grid-area: 1 / 1 }
.cards { align-content: start; gap: 0.6rem; min-height: 4rem }

/* A card draws its own box, and the handle sits in that beside the card's menu. */
.cards > :global(li) {
  display: grid;
  grid-template-columns: minmax(0, 1fr);
  padding: 0;
  border: 0;
  border-radius: 0.5rem;
}

.cards > :global(li > *) { grid-area: 1 / 1 }
.cards > :global(li > button) { z-index: 1; place-self: start end; margin: 0.5rem 2.6rem 0 0 }

.hint, .cards[data-free]::after {
  align-self: start;
  margin: 0;
  padding: 1.25rem 1rem;
  border: 1.5px dashed var(--rule);
  border-radius: 0.5rem;
  text-align: center;
  pointer-events: none;
}

.cards[data-free]::after {
  content: attr(data-free);
  align-self: stretch;
  padding: 0.7rem;
  color: var(--soft-ink);
  font-size: 0.85rem;
}

.new-draft { display: flex; gap: 0.4rem; margin: 0 }
.new-draft input { flex: 1; min-width: 0; background: var(--sheet) }

@media (width < 68rem) {
  .board { grid-template-columns: minmax(0, 1fr) minmax(0, 1.4fr) }
}

@media (width < 42rem) {
  .board { grid-template-columns: minmax(0, 1fr) }
}
