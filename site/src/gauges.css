p { margin: 0 }

.advice {
  --tone: var(--challenger);
  display: inline-flex;
  align-items: center;
  gap: 0.3rem;
  padding: 0.15rem 0.6rem 0.15rem 0.45rem;
  border-radius: 1rem;
  background: color-mix(in srgb, var(--tone) 13%, transparent);
  color: var(--tone);
  font-size: 0.8rem;
}

.lift { --tone: var(--soft-ink); display: grid; gap: 0.3rem }
[data-advice="keep"], [data-finding="better"] { --tone: var(--good) }
[data-advice="retire"], [data-finding="worse"] { --tone: var(--bad) }

.figures { display: flex; flex-wrap: wrap; align-items: center; gap: 0.3rem 0.9rem }
.lead { display: grid }
.lead .note { font-size: 0.72rem }
.estimate { color: var(--tone); font: 600 2.1rem/1 var(--font-heading) }
.range { color: var(--foreground) }

.range-bar svg { display: block; width: 100%; height: 22px; overflow: visible }
.axis { stroke: var(--rule); stroke-width: 2 }
.zero { stroke: var(--favorite); stroke-width: 2 }
.interval { stroke: var(--tone); stroke-opacity: 0.35; stroke-width: 12 }
circle { fill: var(--tone); stroke: var(--sheet); stroke-width: 2 }

.ticks {
  position: relative;
  display: flex;
  justify-content: space-between;
  color: var(--soft-ink);
  font-size: 0.72rem;
}

.same { position: absolute; translate: -50% }

.sample { display: grid; gap: 0.3rem; font-size: 0.85rem }
.progress-text { display: flex; flex-wrap: wrap; justify-content: space-between; gap: 0 0.5rem }
progress { width: 100%; height: 0.4rem; margin: 0 }
