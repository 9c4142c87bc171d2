.board {
  display: grid;
  grid-template-columns: minmax(0, 1fr) minmax(0, 1.65fr) minmax(0, 1.1fr) minmax(0, 1fr);
  gap: 0.9rem;
}

section {
  display: flex;
  flex-direction: column;
  gap: 0.6rem;
  padding: 0.75rem;
  border-radius: 0.75rem;
  background: var(--tray);
}

header { display: flex; align-items: center; gap: 0.5rem; min-height: 2rem; padding-inline: 0.2rem }
h2 { margin: 0; font: 600 1.25rem var(--font-heading) }

.cards {
  display: flex;
  flex: 1;
  flex-direction: column;
  gap: 0.6rem;
  margin: 0;
  padding: 0;
  list-style: none;
}

.new-draft { display: flex; gap: 0.4rem; margin: 0 }
.new-draft input { flex: 1; min-width: 0; background: var(--sheet) }

@media (width < 68rem) {
  .board { grid-template-columns: minmax(0, 1fr) minmax(0, 1.4fr) }
}

@media (width < 42rem) {
  .board { grid-template-columns: minmax(0, 1fr) }
}
