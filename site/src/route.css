ol, ul { margin: 0; padding: 0; list-style: none }
li { position: relative; display: flex; gap: .875rem; align-items: start; margin: 0; padding-bottom: 1.125rem }
li:last-child { padding-bottom: 0 }
li > div { flex: 1; min-width: 0; overflow-wrap: anywhere }
li p { margin: 0 }
li small { color: var(--muted-foreground) }
.actions { --gap: .375rem; flex-direction: column; align-items: stretch }
hgroup { margin-top: .5rem; padding-top: 1rem; border-top: 1px solid var(--border) }

/* The line from each stop to the next. */
ol > li:not(:last-child)::before {
  content: "";
  position: absolute;
  inset-block: 2.25rem 0;
  inset-inline-start: calc(1.125rem - 1px);
  border-inline-start: 2px solid var(--primary);
}

ol > li.waiting:not(:last-child)::before { border-inline-start: 2px dotted var(--input) }

.stop {
  display: grid;
  flex: none;
  place-items: center;
  width: 2.25rem;
  height: 2.25rem;
  border: 2px solid var(--input);
  border-radius: 50%;
  color: var(--muted-foreground);
  font-weight: 600;
}

.waiting .stop { border-style: dotted }
.passed .stop { border-color: var(--primary); background: var(--primary); color: var(--primary-foreground) }
.writing .stop { border-color: var(--torch); background: var(--torch); color: var(--background) }
.dropped .who { color: var(--muted-foreground) }
