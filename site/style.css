@import "stet/look";

@palette { color: #1f7a5c; gray: warm }

:root {
  --radius: .65rem;
  --font-size: 1rem;
  --font-heading: Charter, "Bitstream Charter", "Sitka Text", Cambria, "DejaVu Serif", serif;
}

@media screen {
  :root { --background: light-dark(#fcfaf6, #171614) }
}

/* Each line of a note goes in its own direction, as it did when it was typed */
bdi { unicode-bidi: plaintext }

/* A sheet, with its sum beside it if there's room */
.with-sum { display: grid; grid-template-columns: minmax(0, 1fr); gap: 2rem; align-items: start }

/* Four tabs don't fit across a phone in every language */
.with-sum [role=tablist] { flex-wrap: wrap; row-gap: .25rem }

@media (min-width: 60rem) {
  .with-sum { grid-template-columns: minmax(0, 1fr) 23rem }
  .to-do { display: grid; grid-template-columns: 19rem minmax(0, 1fr); gap: 2rem; align-items: start }
}

.lines { display: grid; gap: .75rem; margin: 0; padding: 0; list-style: none }
.statement-bills { margin-bottom: 2rem }
.statement-bills .lines { grid-template-columns: repeat(auto-fill, minmax(min(19rem, 100%), 1fr)); align-items: start }
:is(.lines, .receipt-progress):not(:has(li)) { display: none }

/* The card of a line or a bill */
.line, .bill {
  display: grid;
  grid-template-columns: minmax(0, 1fr);
  gap: .75rem;
  margin: 0;
  padding: 1rem;
  border: 1px solid var(--border);
  border-radius: var(--radius);
  background: var(--card);
  overflow-wrap: anywhere;
}
:is(.line, .bill) > .top { display: grid; grid-template-columns: auto minmax(0, 1fr) auto; align-items: start; gap: .1rem .85rem }
:is(.line, .bill) > .top > .picture { grid-row: span 2 }
:is(.line, .bill) > .top > h3 { margin: 0; font: 600 1.1rem / 1.25 var(--font-sans) }
:is(.line, .bill) > .top > .price { font-size: 1.1rem; line-height: 1.25; font-variant-numeric: tabular-nums }
:is(.line, .bill) > .top > .about { grid-column: 2 / -1; margin: 0; color: var(--muted-foreground); font-size: .875rem }
:is(.is-withdrawn, .is-moved, .is-cancelled) > .top > :is(h3, .price) { color: var(--muted-foreground); text-decoration: line-through }
:is(.line, .bill) > .note { padding: .55rem .85rem; border-radius: .5rem; background: var(--secondary) }
:is(.history, .payments) > li { margin: 0; padding-inline-start: .85rem; border-inline-start: 2px solid var(--border) }

/* A family's two answers, which are large enough for a thumb */
.answers { display: grid; grid-template-columns: repeat(auto-fit, minmax(13rem, 1fr)); gap: .5rem }
.answers button { height: auto; min-height: 3rem; font-size: 1.05rem; white-space: normal }
.answers .ticked { border-color: transparent; background: var(--success-soft); color: var(--success); opacity: 1 }

.to-do { border-top: 1px solid var(--border) }
.to-do .whose { order: -1; justify-self: start; font-weight: 600 }
.sign-ins { --gap: .5rem; overflow-wrap: anywhere }

/* Names, badges and headings wrap, so that the last column is in sight on a laptop */
.families td.wrap { min-width: 6rem; overflow-wrap: anywhere }
.families th button { height: auto; padding-block: .3rem; line-height: 1.2; text-align: inherit; white-space: normal }
.families .badge { height: auto; margin-block: .1rem; overflow-wrap: normal; white-space: normal }

/* Signing in */
.doorway { max-width: 27rem; padding-top: 8vh }
.doorway .brand { display: flex; align-items: center; gap: .75rem; color: var(--primary-text); font: 700 1.4rem var(--font-heading); text-decoration: none }
.doorway .brand svg { width: 2.5rem; height: 2.5rem }
.languages { --gap: .5rem 1.25rem; justify-content: center }
.signed-out { visibility: hidden }
.sign-in-again { width: 26rem; border: 0; background: none; box-shadow: none }
.sign-in-again[open] { display: grid; gap: 1rem }
.sign-in-again > .row { order: -1 }
.sign-in-again::backdrop { background: var(--background) }
.short-form { max-width: 28rem }

/* Forms */
.form-dialog { width: 34rem; white-space: normal; text-align: start }
.row-buttons { display: inline-flex; gap: .25rem }
.row-buttons button { margin: 0 }
.field-row { display: grid; grid-template-columns: repeat(auto-fit, minmax(8rem, 1fr)); gap: 1rem; align-items: start }
.choices { display: grid; gap: .5rem }
.choices.side-by-side { grid-template-columns: 1fr 1fr; gap: 1rem }
.choices label { width: auto; padding: .7rem .9rem; border: 1px solid var(--input); border-radius: var(--radius); cursor: pointer }
.choices label:has(:checked) { border-color: var(--ring); background: var(--selected) }
.pictures { display: flex; flex-flow: row wrap; gap: .5rem }
.pictures label { position: relative; display: block; cursor: pointer }
.pictures :checked + .picture { background: var(--primary); color: var(--primary-foreground) }
.pictures :focus-visible + .picture { outline: 2px solid var(--ring); outline-offset: 2px }

/* An essential's picture */
.picture { display: inline-grid; place-items: center; flex: none; width: 2.4em; height: 2.4em; border-radius: .7em; background: var(--selected); color: var(--primary-text) }
.picture svg { width: 1.35em; height: 1.35em }
.pictured { display: inline-flex; align-items: center; gap: .75rem }

/* A message with a button beside it */
.notice { display: flex; flex-wrap: wrap; align-items: center; justify-content: space-between; gap: .5rem 1rem }

@media print {
  .screen-only { display: none }
}
