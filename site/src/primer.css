footer {
  display: grid;
  grid-template-columns: repeat(auto-fit, minmax(min(16rem, 100%), 1fr));
  gap: 1rem 2.5rem;
  padding-inline: 1rem;
}

h2 { margin: 0 0 0.25rem; font: 600 1.1rem var(--font-heading) }
p { margin: 0; color: var(--soft-ink); font-size: 0.9rem }
