@import "stet/look";

@palette { color: #a4551a; gray: warm }

:root {
  --radius: 4px;
  --font-heading: "Iowan Old Style", "Palatino Linotype", Palatino, Georgia, serif;
  --paper: light-dark(#fbf5e6, #241e17);
  --ink: light-dark(#2b1d10, #eadfc8);
}

.brand { font-family: var(--font-heading) }
.account { --gap: 0.5rem; color: inherit; text-decoration: none }
.cards { display: grid; gap: 1rem; grid-template-columns: repeat(auto-fill, minmax(min(100%, 19rem), 1fr)) }
.cards > * { align-content: start }
.form-dialog { width: 32rem }
.form-dialog > h2 { margin-bottom: 1rem }
.pair { display: grid; gap: 1rem; grid-template-columns: repeat(2, minmax(0, 1fr)); align-items: start }
.ticks { row-gap: 0.5rem }
.card.stack > p { margin: 0 }
.lessons { --column-width: 24rem }
.members { gap: 0.5rem 1.25rem }
.next-step { display: flex; flex-wrap: wrap; align-items: center }
.next-step p { flex: 1 1 16rem; max-width: none }
#added-crew { width: 100% }
.short-form { max-width: 28rem }

/* Text is shown whole. It wraps between words, and within one only if that's wider than a line. */
h1, h2, h3, p, .member, .figures, .button, .field-error { overflow-wrap: anywhere }
.button { height: auto; max-width: 100%; padding-block: 0.25rem; white-space: normal }
.list small { white-space: normal }

/* Each fate of the metal has one color, wherever it's drawn. */
.fate-sound { --fate: #c47f2c }
.fate-repaired { --fate: #e2ab5b }
.fate-uninspected { --fate: #f1d9a4 }
.fate-failed { --fate: #cf6150 }
.fate-sprues { --fate: #7db5a3 }
.fate-loss { --fate: #c9c4ba }
.fate-ingots { --fate: #a3b4c6 }

/* A drawing, framed like a plate in a manual. A spread puts a narrow column beside one. */
.plate { margin: 0; padding: 1.25rem; border: 3px double color-mix(in srgb, var(--ink) 55%, transparent); background: var(--paper); color: var(--ink) }
.plate figcaption { color: inherit; font: italic 0.9rem var(--font-heading); text-align: center }
.spread { display: grid; gap: 1.25rem; grid-template-columns: minmax(0, 1fr) }
.spread > .empty { max-width: none; margin: 0; border: 1px dashed var(--border); background: var(--paper) }
.spread > .stack { align-content: start }

@media (width >= 56rem) {
  .spread { grid-template-columns: minmax(0, 1fr) 20rem }
}

/* Labels and figures, as in a ledger. */
.figures { display: grid; gap: 0.4rem; margin: 0 }
.figures > div { display: flex; flex-wrap: wrap; align-items: baseline; column-gap: 1rem }
.figures dd { margin: 0; margin-inline-start: auto; text-align: end; font-variant-numeric: tabular-nums }
del { color: var(--muted-foreground); text-decoration-color: var(--destructive) }

.sign-in { width: 100%; max-width: 24rem; margin-inline: auto; border-top: 4px solid var(--primary) }
main > .sign-in { margin-top: 12vh }
.signed-out { visibility: hidden }
.sign-in-again { width: 26rem; border: 0; background: none; box-shadow: none }
.sign-in-again[open] { display: grid; gap: 1rem }
.sign-in-again > .row { order: -1 }
.sign-in-again::backdrop { background: var(--background) }
fieldset[name=code] { display: contents }
