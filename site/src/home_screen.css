.beads { display: flex; flex-wrap: wrap; gap: .3rem; margin-block: .5rem .125rem }
.beads i { width: .75rem; height: .75rem; border: 2px solid var(--input); border-radius: 50% }
.beads .passed { border-color: var(--primary); background: var(--primary) }
.beads .writing { border-color: var(--torch); background: var(--torch) }
.badge { align-self: start; margin-top: .25rem }
nav:empty { display: none }
