textarea { min-height: 3rem }
.consequence { margin: 0; padding: 0.7rem 0.9rem; border-radius: 0.5rem; background: var(--favorite-wash) }
