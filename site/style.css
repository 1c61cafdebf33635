@import "stet/look";

@palette { color: #a4551a; gray: warm }

:root {
  --radius: 4px;
  --font-heading: "Iowan Old Style", "Palatino Linotype", Palatino, Georgia, serif;
}

.brand { font-family: var(--font-heading) }
.account { --gap: 0.5rem; color: inherit; text-decoration: none }
.cards { display: grid; gap: 1rem; grid-template-columns: repeat(auto-fill, minmax(min(100%, 19rem), 1fr)) }
.cards > * { align-content: start }
.form-dialog { width: 32rem }
.form-dialog > h2 { margin-bottom: 1rem }
.pair { display: grid; gap: 1rem; grid-template-columns: repeat(2, minmax(0, 1fr)); align-items: start }
.short-form { max-width: 28rem }

/* Labels and figures, as in a ledger. */
.figures { display: grid; gap: 0.4rem; margin: 0 }
.figures > div { display: flex; justify-content: space-between; align-items: baseline; gap: 1rem }
.figures dd { margin: 0; text-align: end; font-variant-numeric: tabular-nums }
del { color: var(--muted-foreground); text-decoration-color: var(--destructive) }

.sign-in { width: 100%; max-width: 24rem; margin-inline: auto }
.signed-out { visibility: hidden }
.sign-in-again { width: 26rem; border: 0; background: none; box-shadow: none }
.sign-in-again[open] { display: grid; gap: 1rem }
.sign-in-again > .row { order: -1 }
.sign-in-again::backdrop { background: var(--background) }
fieldset[name=code] { display: contents }
