.planning { width: min(40rem, 100vw - 1.5rem); max-width: none }
.pair { display: grid; grid-template-columns: repeat(auto-fit, minmax(9rem, 1fr)); gap: 0.75rem; align-items: end }

fieldset { margin: 0; padding: 0; border: 0 }
.choices { display: grid; grid-template-columns: repeat(auto-fit, minmax(6.4rem, 1fr)); gap: 0.5rem }

.choice {
  position: relative;
  display: flex;
  flex-direction: column;
  align-items: start;
  gap: 0.1rem;
  padding: 0.6rem;
  border: 1px solid var(--rule);
  border-radius: 0.5rem;
  font-size: 0.85rem;
  font-weight: 400;
  cursor: pointer;
}

.choice input { position: absolute; inset: 0.6rem 0.5rem auto auto; margin: 0 }
.choice strong { font: 600 1.25rem var(--font-heading) }
.choice:has(:checked) { border-color: var(--challenger); box-shadow: 0 0 0 1px var(--challenger) }

.promise { margin: 0; padding: 0.7rem 0.9rem; border-radius: 0.5rem; background: var(--favorite-wash) }
