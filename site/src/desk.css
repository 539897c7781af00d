.desk { display: grid; grid-template-columns: repeat(2, minmax(0, 1fr)); gap: 1.5rem; align-items: start }

@media (width < 56rem) {
  .desk { grid-template-columns: minmax(0, 1fr) }
}
