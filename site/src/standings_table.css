.standings :global(tr:has(.own-crew)) { --row-background: var(--paper) }
.own-crew { color: var(--primary-text) }

.rank { display: inline-flex; align-items: center; gap: 0.4rem }
/* The row's link would otherwise cover this, and its tooltip would never show. */
.rank [data-tip] { position: relative; z-index: 1 }
.medal { display: grid; place-items: center; width: 2.25rem; height: 2.25rem; border: 1px solid var(--border); border-radius: 50%; font: 600 1.15rem var(--font-heading) }
.medal.first { border-color: #8a5215; background: linear-gradient(135deg, #f3cf8e, #c47f2c); color: #2b1d10 }

.crew-name { display: grid; padding-block: 0.4rem }
.crew-name > :first-child { font: 600 1.2rem var(--font-heading) }
.points { font: 600 1.6rem var(--font-heading); color: var(--primary-text) }

.metal-bar { display: block; width: 100%; min-width: clamp(8rem, 22vw, 19rem); height: 1.25rem; overflow: hidden; border-radius: 2px }
rect { fill: var(--fate); stroke: var(--background); vector-effect: non-scaling-stroke }
i { background: var(--fate); print-color-adjust: exact }
.legend { justify-content: center; gap: 0.25rem 1rem; margin-block: 0.75rem 0 }
.legend i { display: inline-block; width: 0.7rem; height: 0.7rem; margin-inline-end: 0.35rem; border-radius: 2px }

/* These only matter on a phone, where a row is a card. */
.standings :global(td:has(.rank)) { flex: none }
.standings :global(td:has(.crew-name)) { flex: 1 1 0; min-width: 0; white-space: normal }

@media (width >= 56rem) {
  .crew-name { min-width: 13rem }
}
