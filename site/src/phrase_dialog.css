.phrase { width: min(52rem, 100vw - 1.5rem); max-width: none }
form { grid-template-columns: minmax(0, 1fr); gap: 0.75rem; max-width: none }
p { margin: 0 }

.phrases { display: grid; grid-template-columns: repeat(auto-fit, minmax(12rem, 1fr)); gap: 0.6rem }
.choice { display: flex; align-items: center; gap: 0.5rem }
.before, .after { margin-block: 0.2rem; font: 1rem/1.3 var(--font-heading); overflow-wrap: anywhere }
.after { font-weight: 600 }
.outcome { margin-bottom: 0.25rem }
