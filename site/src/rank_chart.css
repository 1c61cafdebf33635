figure { display: grid; grid-template-columns: minmax(0, 3fr) minmax(0, 2fr) minmax(0, 3fr); gap: 0.25rem 0.6rem }
figcaption { grid-column: 1 / -1 }
h3 { margin: 0; font: italic 1rem var(--font-heading) }
.before { grid-column: 1; text-align: end }
.after { grid-column: 3 }

/* Each row is as tall as the longest name needs, and the drawing stretches so that its lines meet them. */
ol { display: grid; grid-auto-rows: 1fr; margin: 0; padding: 0; list-style: none }
li { display: flex; align-items: center; gap: 0.5rem; min-height: 3rem; margin: 0; padding-block: 0.3rem }
li span { overflow-wrap: anywhere; line-height: 1.2 }
.before li { justify-content: end }
b { font-variant-numeric: tabular-nums }

svg { width: 100%; height: 100%; contain: size; overflow: visible }
path, .tie { fill: none; stroke: var(--muted-foreground); stroke-width: 2; vector-effect: non-scaling-stroke }
.rose { stroke: #4b947c }
.sank { stroke: #cf6150; stroke-width: 3.5 }

@media (width < 36rem) {
  figure { grid-template-columns: minmax(0, 1fr) 2.5rem minmax(0, 1fr) }

  /* A score goes under its name, which then has the column's whole width. */
  .before li { flex-direction: column; align-items: end }
  .after li { flex-direction: column-reverse; align-items: start }
  .before li, .after li { justify-content: center; gap: 0 }
}
