article {
  display: grid;
  flex: 1;
  grid-template-columns: minmax(0, 1fr);
  gap: 0.5rem;
  min-width: 0;
  padding: 0.6rem 0.85rem 0.85rem;
  border: 1px solid var(--rule);
  border-radius: 0.5rem;
  background: var(--sheet);
  box-shadow: 0 1px 2px #0000000d;
}

article.favorite { border-color: var(--favorite); background: var(--favorite-wash) }

header { display: flex; align-items: center; gap: 0.5rem }
h3, p { margin: 0 }

.crown { display: inline-flex; align-items: center; gap: 0.3rem; color: var(--favorite-text) }

footer {
  display: flex;
  flex-wrap: wrap;
  align-items: center;
  justify-content: space-between;
  gap: 0.5rem;
  margin-top: 0.1rem;
  padding-top: 0.6rem;
  border-top: 1px solid var(--rule);
  font-size: 0.9rem;
}

.buttons { display: flex; align-items: center; gap: 0.75rem; margin-inline-start: auto }
.evidence { display: inline-flex; align-items: center; justify-self: start; gap: 0.3rem; font-size: 0.85rem }
.buttons .small { box-shadow: inset 0 0 0 1px var(--rule) }
