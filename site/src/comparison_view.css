.comparison { grid-column: 1 / -1 }
.marked { display: flex; flex-wrap: wrap; align-items: center; gap: 0.2rem 0.5rem; overflow-wrap: anywhere }

/* The last column has only buttons. */
@media print {
  .comparison :global(:is(th, td):last-child) { display: none }
}
