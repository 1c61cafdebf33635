figure { display: flex; flex-wrap: wrap; align-items: center; justify-content: center; gap: 1rem 1.5rem }
figcaption { flex-basis: 100% }

.drawing { flex: 3 1 18rem; min-width: 0; max-width: 28rem; height: auto; stroke-linejoin: round }
.drawing text { fill: var(--ink); font: 14px var(--font-heading); text-anchor: middle; dominant-baseline: central }
.drawing .dimension text { font-style: italic }

pattern path { fill: none; stroke: #2b1d10; stroke-opacity: 0.5; stroke-width: 0.9 }
#hatch-wall path { stroke: var(--ink); stroke-opacity: 0.8 }
.wall { fill: url(#hatch-wall); stroke: var(--ink); stroke-width: 2 }
.rim { fill: color-mix(in srgb, var(--ink) 8%, var(--paper)); stroke: var(--ink) }
.hollow { fill: color-mix(in srgb, var(--ink) 24%, var(--paper)); stroke: var(--ink) }
.surface { fill: color-mix(in srgb, var(--fate) 65%, white); stroke: #2b1d10 }
.thin { fill: none; stroke: var(--ink); stroke-width: 0.8 }
.axis { stroke-dasharray: 16 4 2 4; opacity: 0.5 }
.dot { fill: var(--ink) }
.ring { fill: var(--paper); stroke: var(--ink) }

.layer { transition: opacity 150ms }
.faded { opacity: 0.25 }
.metal { fill: var(--fate); stroke: #2b1d10; stroke-width: 0.8 }
.texture { fill: none }
.fate-repaired .texture { fill: url(#hatch-repaired) }
.fate-uninspected .texture { fill: url(#hatch-uninspected) }
.fate-failed .texture { fill: url(#hatch-failed) }
.fate-sprues .texture { fill: url(#hatch-sprues) }
.fate-loss .texture { fill: url(#hatch-loss) }
.fate-ingots .texture { fill: url(#hatch-ingots) }

.key { flex: 2 1 16rem; margin: 0; padding: 0; list-style: none }
.key li { display: flex; align-items: center; gap: 0.6rem; margin: 0; padding-block: 0.45rem }
.key li + li { border-top: 1px solid color-mix(in srgb, var(--ink) 18%, transparent) }
.key div { display: grid; flex: 1; line-height: 1.3 }
.key strong { white-space: nowrap; font-variant-numeric: tabular-nums }
.part { display: grid; place-items: center; width: 1.5rem; height: 1.5rem; border: 1px solid; border-radius: 50%; font-family: var(--font-heading) }
