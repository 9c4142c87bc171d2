section { margin-top: 1.25rem }
h3 { margin: 0; font: 600 1.15rem var(--font-heading) }
li > div { min-width: 0; overflow-wrap: anywhere }
