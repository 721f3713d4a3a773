.advice, .beside { display: grid; grid-template-columns: minmax(0, 1fr); gap: 2rem; align-items: start }

@media (min-width: 56rem) {
  .advice { grid-template-columns: minmax(0, 8fr) minmax(0, 5fr) }
}

article > header { display: flex; align-items: start; justify-content: space-between; gap: 0.5rem }
.to-fell { outline: none }
