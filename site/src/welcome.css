.welcome {
  display: grid;
  grid-template-columns: minmax(0, 34rem) 24rem;
  gap: 3rem 5rem;
  place-content: center;
  align-items: center;
  min-height: 100dvh;
  padding: 2rem 1.25rem;
}

.brand { display: flex; gap: .5rem; align-items: center; font-weight: 600 }
h1 { font-size: clamp(1.9rem, 4vw, 2.75rem); line-height: 1.12 }

ol { margin: 1rem 0 0; padding: 0 0 0 .4rem; list-style: none }
li { position: relative; display: grid; padding: 0 0 1.25rem 1.5rem; border-inline-start: 2px solid var(--border) }
li:last-child { padding-bottom: 0; border-color: transparent }
li small { color: var(--primary-text); font-weight: 600; line-height: 1 }

li::before {
  content: "";
  position: absolute;
  inset-inline-start: -7px;
  width: 12px;
  height: 12px;
  border-radius: 50%;
  background: var(--primary);
}

li:last-child::before { background: var(--torch) }

@media (width < 56rem) {
  .welcome { grid-template-columns: minmax(0, 30rem) }
}
