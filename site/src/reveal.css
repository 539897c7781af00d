.reveal { gap: 1.5rem }
.pair { display: grid; grid-template-columns: repeat(auto-fit, minmax(min(22rem, 100%), 1fr)); gap: 1.5rem }
.pair > .card { align-content: start }
select { width: auto; max-width: 14rem }
blockquote { margin: 0; padding: 0; border: 0; color: inherit; font: 1.3rem/1.45 var(--font-serif) }
h3 { font: 700 1.25rem var(--font-serif); overflow-wrap: anywhere }
h3 .muted { font-weight: 400 }
.meaning { font-size: 1.05rem; line-height: 1.6 }
.link { align-self: start; justify-self: start; white-space: normal; text-align: start }

ol { display: grid; grid-template-columns: fit-content(35%) 1fr auto; gap: .5rem 1rem; margin: 0; padding: 0 }
li { display: grid; grid-column: 1 / -1; grid-template-columns: subgrid; align-items: center; margin: 0; overflow-wrap: anywhere }
.track { height: .875rem; border-radius: .25rem; background: var(--muted) }
.bar { display: block; height: 100%; border-radius: inherit; background: var(--primary) }
.number { text-align: end }
