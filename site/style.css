@import "stet/look";

/* Ink on paper, with a flame for whoever holds the text. */
@palette { color: #5b3f94; gray: warm }

:root {
  --font-serif: Charter, "Iowan Old Style", "Sitka Text", Cambria, "Noto Serif", "Liberation Serif", serif;
  --font-heading: var(--font-serif);
  --font-size: 15px;
  --torch: light-dark(#c2570c, #fb9a4b);
  --paper: light-dark(#fbf6ea, #26221c);
  --paper-edge: light-dark(#e8dcc0, #463d2e);
}

.brand { font-family: var(--font-serif); font-size: 1.15rem }
.brand svg { color: var(--torch) }
.shell .brand svg { color: #ffd9a8; background: #5b3f94 }

/* Words in an invented language. */
.foreign { font-family: var(--font-serif); font-size: 1.25rem }

/* What someone typed, with its line breaks. */
.written { white-space: pre-wrap; overflow-wrap: anywhere }

.short-form { max-width: 36rem }

.sign-in { width: 100%; max-width: 24rem; margin-inline: auto }
.signed-out { visibility: hidden }
.sign-in-again { width: 26rem; border: 0; background: none; box-shadow: none }
.sign-in-again[open] { display: grid; gap: 1rem }
.sign-in-again > .row { order: -1 }
.sign-in-again::backdrop { background: var(--background) }
fieldset[name=code] { display: contents }
