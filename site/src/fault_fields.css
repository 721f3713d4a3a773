.faults { display: grid; gap: 0.6rem; outline: none }
.faults > small { color: var(--muted-foreground) }
.faults > button { justify-self: start }

.fault { display: grid; grid-template-columns: minmax(0, 1.7fr) minmax(0, 1fr) minmax(0, 1fr) auto; gap: 0.25rem 0.4rem; align-items: end }
.fault > button { grid-column: 4 }
.fault > small { grid-column: 1 / -1 }

@media (max-width: 30rem) {
  .fault { grid-template-columns: minmax(0, 1fr) minmax(0, 1fr) auto; padding-left: 0.6rem; border-left: 3px solid var(--border) }
  .fault > select { grid-area: 1 / 1 / 2 / 3 }
  .fault > button { grid-area: 1 / 3 }
}
