@import "stet/look";

/* Ink on paper, with a flame for whoever holds the text. */
@palette { color: #5b3f94; gray: warm }

:root {
  --font-serif: Charter, "Iowan Old Style", "Sitka Text", Cambria, "Noto Serif", "Liberation Serif", serif;
  --font-heading: var(--font-serif);
  --font-size: 15px;
  --torch: light-dark(#c2570c, #fb9a4b);
  --paper: light-dark(#fbf6ea, #26221c);
  --paper-edge: light-dark(#e8dcc0, #463d2e);
}

.brand { font-family: var(--font-serif); font-size: 1.15rem }
.brand svg { color: var(--torch) }
.shell .brand svg { color: #ffd9a8; background: #5b3f94 }

main.flow section { border-top: 1px solid var(--border) }

/* Words in an invented language. */
.foreign { font-family: var(--font-serif); font-size: 1.25rem }

/* What someone typed, with its line breaks. */
.written { white-space: pre-wrap; overflow-wrap: anywhere }

/* In a word list, a long word or meaning wraps, and doesn't squeeze the other. */
.words table { table-layout: fixed; width: 100% }
.words td { overflow-wrap: anywhere; vertical-align: baseline; padding-block: .625rem }

/* Something that's waiting for the reader to act. */
.callout { display: flex; flex-wrap: wrap; gap: .75rem 1rem; align-items: center; padding: 1rem 1.25rem; border: 1px solid var(--paper-edge); border-radius: var(--radius); background: var(--paper) }
.callout > svg { width: 1.5rem; height: 1.5rem; color: var(--torch) }
.callout > p { flex: 1 1 14rem; max-width: none; margin: 0; overflow-wrap: anywhere }

.tiles { display: grid; grid-template-columns: repeat(auto-fill, minmax(min(17rem, 100%), 1fr)); gap: 1rem; padding: 0; list-style: none }
.tiles:empty { display: none }
.tiles > li { display: grid; margin: 0 }
.tile { display: flex; flex-direction: column; gap: .375rem; color: inherit; text-decoration: none; overflow-wrap: anywhere }
.tile:hover { border-color: var(--primary) }
.tile > strong { font: 700 1.3rem/1.25 var(--font-serif) }

.with-aside { display: grid; grid-template-columns: minmax(0, 1fr) 21rem; gap: 1.5rem; align-items: start }

@media (width < 56rem) {
  .with-aside { grid-template-columns: minmax(0, 1fr) }
  .with-aside > aside { order: -1 }
}

.short-form { max-width: 36rem }

.sign-in { width: 100%; max-width: 24rem; margin-inline: auto }
.signed-out { visibility: hidden }
.sign-in-again { width: 26rem; border: 0; background: none; box-shadow: none }
.sign-in-again[open] { display: grid; gap: 1rem }
.sign-in-again > .row { order: -1 }
.sign-in-again::backdrop { background: var(--background) }
fieldset[name=code] { display: contents }
