p { margin: 0 }

textarea {
  min-height: 7rem;
  max-height: 12rem;
  font: 0.85rem/1.5 ui-monospace, "DejaVu Sans Mono", monospace;
  tab-size: 4;
}

.example { place-self: start }

details { margin: 0; padding: 0.5rem 0.75rem; border: 1px solid var(--rule); border-radius: 0.5rem }
summary { padding: 0; font-weight: 600 }
details[open] > summary { margin-bottom: 0.5rem }
