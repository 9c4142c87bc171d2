.counts { width: min(52rem, 100vw - 1.5rem); max-width: none }
.counts :global(form) { grid-template-columns: minmax(0, 1fr); gap: 0.75rem; max-width: none }
