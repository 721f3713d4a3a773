.advice, .beside { display: grid; grid-template-columns: minmax(0, 1fr); gap: 2rem; align-items: start }

@media (min-width: 56rem) {
  .advice { grid-template-columns: minmax(0, 8fr) minmax(0, 5fr) }
}

article > header { display: grid; grid-template-columns: minmax(0, 1fr) auto; align-items: center; gap: 0.1rem 0.5rem }
article > header p { grid-column: 1 / -1; margin: 0 }
.to-fell { outline: none }
