.grades { outline: none }

/* From this width, prices.css sets the other two sheets beside this one. */
@media (min-width: 56rem) {
  .grades { grid-row: span 2 }
}

.grade {
  display: grid;
  grid-template-columns: minmax(0, 2fr) minmax(0, 3fr) minmax(0, 4fr);
  gap: 0.4rem 0.6rem;
  align-items: start;
  padding-left: 0.75rem;
  border-left: 0.5rem solid var(--grade);
}
.grade > p { grid-column: 1 / -1; margin: 0 }

@media (max-width: 34rem) {
  .grade { grid-template-columns: minmax(0, 2fr) minmax(0, 3fr) }
  .grade > :global(label:nth-child(3)) { grid-column: 1 / -1 }
}
