.advice { display: grid; gap: 2rem; align-items: start }
section { display: grid; grid-template-columns: minmax(0, 1fr); gap: 0.9rem }

article > header { display: flex; align-items: start; justify-content: space-between; gap: 0.5rem }
