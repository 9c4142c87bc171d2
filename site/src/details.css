.details { width: min(53rem, 100vw); max-width: none }
.details > * { flex: none }

header { display: flex; flex-wrap: nowrap; align-items: start; justify-content: space-between; gap: 1rem }
h2, h3, p { margin: 0 }
h2, .against, .verdict { display: flex; align-items: center; gap: 0.55rem }
h3 { font: 600 1.15rem var(--font-heading) }

.pairing { display: grid; gap: 0.35rem; min-width: 0 }
.against { font: 1.05rem/1.25 var(--font-heading); overflow-wrap: anywhere }
.against .note { flex: none; font-family: var(--font-sans) }

section { display: grid; grid-template-columns: minmax(0, 1fr); gap: 0.4rem; margin-top: 1.25rem }
.summary { gap: 0.8rem; padding: 1rem; border-radius: 0.6rem; background: var(--paper) }

.own { color: var(--challenger) }
.rival { color: var(--favorite-text) }
