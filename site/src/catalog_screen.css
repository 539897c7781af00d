.catalog { display: grid; grid-template-columns: 22rem minmax(0, 1fr); gap: 1.5rem; align-items: start }
.families { max-height: 62dvh; border: 0 }
.language-name { font: 700 1.75rem/1.2 var(--font-serif); overflow-wrap: anywhere }
h3 { margin-top: .5rem }

.descent, .speakers { display: flex; flex-wrap: wrap; gap: .5rem; margin: 0; padding: 0; list-style: none }
.descent li, .speakers li { margin: 0 }
.descent li + li::before { content: "→"; margin-inline-end: .5rem; color: var(--muted-foreground) }
.speakers:empty { display: none }

@media (width < 50rem) {
  .catalog { grid-template-columns: minmax(0, 1fr) }
  article { order: -1 }
}
