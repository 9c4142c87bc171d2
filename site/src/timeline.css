section {
  display: grid;
  grid-template-columns: minmax(0, 1fr);
  gap: 0.35rem;
  margin-top: 0.9rem;
  padding: 1rem;
  border: 1px solid var(--rule);
  border-radius: 0.75rem;
  background: var(--sheet);
}

header { display: flex; flex-wrap: wrap; align-items: center; justify-content: space-between; gap: 0.5rem 1rem; margin-bottom: 0.5rem }
h2 { margin: 0; font: 600 1.25rem var(--font-heading) }
ul { display: flex; flex-wrap: wrap; gap: 0.25rem 1rem; margin: 0; padding: 0; list-style: none }
li, p { display: flex; align-items: center; gap: 0.45rem; min-width: 0; margin: 0 }
li .day { width: 0.9rem; height: 0.9rem }

.lane { display: grid; grid-template-columns: minmax(0, 1fr) minmax(0, 3fr); gap: 0.2rem 1rem }
.words { overflow: hidden; font-family: var(--font-heading); text-overflow: ellipsis; white-space: nowrap }
.days, .weeks { display: grid; grid-auto-columns: minmax(0, 1fr); grid-auto-flow: column; gap: 2px }
.weeks { position: relative; grid-column: -2 }
.today { position: absolute; inset-inline-end: 0 }

.day { height: 1.5rem; border-radius: 3px; background: var(--paper) }
[data-mark="favorite"].day { background: #e2b44c }
[data-mark="shared"].day { background: var(--challenger) }
[data-mark="stopped"].day { background: var(--rule) }

[data-mark="alone"].day {
  background: repeating-linear-gradient(135deg, var(--challenger) 0 1.5px, transparent 0 5px);
  box-shadow: inset 0 0 0 1px var(--challenger);
}

@media (width < 42rem) {
  .lane { grid-template-columns: minmax(0, 1fr) }
  .days .day { height: 1rem }
}
