/* The margins hold the labels, which are drawn outside the chart's box. */
.chart {
  display: block;
  width: calc(100% - 5rem);
  height: 10rem;
  margin: 0.9rem 0.25rem 1.75rem 4.75rem;
  overflow: visible;
}

text { fill: var(--soft-ink); font-size: 0.75rem }
.level-label { text-anchor: end }
.date { text-anchor: middle }
.level { stroke: var(--rule) }
.same { stroke: var(--favorite); stroke-width: 2 }

.band { fill: var(--challenger); fill-opacity: 0.16 }
.trend { fill: none; stroke: var(--challenger); stroke-width: 2; vector-effect: non-scaling-stroke }

.own { --dot: var(--challenger) }
.rival { --dot: var(--favorite) }
circle { fill: var(--dot); stroke: var(--dot); stroke-width: 1.5 }
.gap { stroke: var(--soft-ink); stroke-opacity: 0.5; stroke-width: 2 }
.left-out rect { fill: var(--soft-ink); fill-opacity: 0.12 }
.left-out circle { fill: var(--sheet) }
