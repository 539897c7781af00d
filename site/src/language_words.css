.words :global(th:first-child) { width: 33% }

.meanings { display: grid; gap: .25rem; margin: 0; padding: 0; list-style: none }
.meanings li { margin: 0 }
.meanings .written { margin-inline-end: .375rem }
.meanings small { display: inline }

/* On a phone the catalog comes after this, and 100 rows would bury it. */
@media screen {
  .words { max-height: 70dvh }
}
