.day-fields { display: grid; grid-template-columns: minmax(0, 1fr) 7rem 7rem; align-items: center; gap: 0.15rem 0.5rem }
.name { display: flex; align-items: center; gap: 0.5rem; font: 600 1.05rem/1.25 var(--font-heading); overflow-wrap: anywhere }
input { min-width: 0; width: 100%; text-align: end }
.effect { grid-column: 1 / -1; min-height: 1.2rem; text-align: end }

@media (width < 42rem) {
  .day-fields { grid-template-columns: 1fr 1fr }
  .name { grid-column: 1 / -1; margin-bottom: 0.25rem }
}
