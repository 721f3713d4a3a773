.sheets { display: grid; grid-template-columns: minmax(0, 1fr); gap: 0.9rem }
.grades { outline: none }

@media (min-width: 56rem) {
  .sheets { grid-template-columns: minmax(0, 7fr) minmax(0, 6fr) }
  .grades { grid-row: span 2 }
}

.grade {
  display: grid;
  grid-template-columns: minmax(0, 2fr) minmax(0, 3fr) minmax(0, 4fr);
  gap: 0.4rem 0.6rem;
  align-items: start;
  padding-left: 0.75rem;
  border-left: 0.5rem solid var(--grade);
}
.grade > p { grid-column: 1 / -1; margin: 0 }

@media (max-width: 34rem) {
  .grade { grid-template-columns: minmax(0, 2fr) minmax(0, 3fr) }
  .grade > :global(label:nth-child(3)) { grid-column: 1 / -1 }
}

.pairs { display: grid; grid-template-columns: repeat(auto-fit, minmax(max(10rem, 40%), 1fr)); gap: 0.75rem; align-items: start }
