.stepper { display: flex; margin-inline-start: auto }

.slowdown { display: flex; gap: 0.6rem; padding: 0.25rem 0.3rem; font-size: 0.9rem; line-height: 1.4 }
.slowdown > :global(svg) { flex: none; width: 1.3rem; height: 1.3rem; color: var(--soft-ink) }
p, ul, li { margin: 0; padding: 0; list-style: none }
.basis { margin-top: 0.2rem }
