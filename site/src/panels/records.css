.records {
  display: grid;
  grid-template-columns: minmax(0, 1fr);
  gap: 28px;
  padding: 22px 16px 40px;
  border-top: 2px solid var(--ink);
}
h2 { margin: 0; font-size: 1.4rem }
p { max-width: 46rem; margin: 2px 0 12px; color: var(--faint-ink); font-size: .9rem }
details { max-width: 46rem; margin: 0 }
.ledger :global(:is(table, tr, th, td)) {
  --row-background: var(--paper);
  background-color: var(--paper);
}

/* A heading that takes the focus scrolls clear of the pinned column of names. */
.ledger :global(.data-table) { scroll-padding-left: 7rem }
