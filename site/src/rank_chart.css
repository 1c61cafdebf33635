figure { display: grid; grid-template-columns: minmax(0, 3fr) minmax(0, 2fr) minmax(0, 3fr); gap: 0.25rem 0.6rem }
figcaption { grid-column: 1 / -1 }
h3 { margin: 0; font: italic 1rem var(--font-heading) }
.before { grid-column: 1; text-align: end }
.after { grid-column: 3 }

/* The drawing gives each crew the same 3rem, so that its lines meet these rows. */
ol { margin: 0; padding: 0; list-style: none }
li { display: flex; align-items: center; gap: 0.5rem; height: 3rem; margin: 0 }
li span { max-height: 2.4em; overflow: hidden; line-height: 1.2 }
.before li { justify-content: end }
b { font-variant-numeric: tabular-nums }

svg { width: 100%; overflow: visible }
path, .tie { fill: none; stroke: var(--muted-foreground); stroke-width: 2; vector-effect: non-scaling-stroke }
.rose { stroke: #4b947c }
.sank { stroke: #cf6150; stroke-width: 3.5 }

@media (width < 36rem) {
  figure { grid-template-columns: minmax(0, 1fr) 2.5rem minmax(0, 1fr) }
}
