aside {
  display: flex;
  flex-wrap: wrap;
  align-items: center;
  gap: 0.5rem 1rem;
  padding: 0.55rem 0.55rem 0.55rem 1rem;
  border: 1px solid var(--rule);
  border-radius: 0.75rem;
  background: var(--sheet);
}

aside p { flex: 1 1 24rem; margin: 0 }
aside button { box-shadow: inset 0 0 0 1px var(--rule) }
