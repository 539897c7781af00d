.manuscript { padding: 1rem 1.25rem; border: 1px solid var(--paper-edge); border-radius: var(--radius); background: var(--paper) }
.manuscript p { max-width: none; margin: 0 }
.manuscript p + p { margin-top: .75rem }

.glossed { display: flex; flex-wrap: wrap; gap: .625rem .875rem }
.glossed > span { display: grid; align-content: start; overflow-wrap: anywhere }
.glossed .foreign { line-height: 1.3 }
.gloss { max-width: 11rem; color: var(--primary-text); line-height: 1.2 }
.gloss.unknown { color: var(--torch); font-weight: 700 }

.words :global(th:first-child) { width: 45% }

@media screen {
  .words { max-height: 24rem }
}
