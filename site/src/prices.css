.sheets { display: grid; grid-template-columns: minmax(0, 1fr); gap: 0.9rem }

@media (min-width: 56rem) {
  .sheets { grid-template-columns: minmax(0, 7fr) minmax(0, 6fr) }
}

.pairs { display: grid; grid-template-columns: repeat(auto-fit, minmax(max(10rem, 40%), 1fr)); gap: 0.75rem; align-items: start }
