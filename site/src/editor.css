.editor { width: min(62rem, 100vw - 1rem); max-width: none; background: var(--sheet) }

form { display: grid; grid-template-columns: minmax(0, 1fr); gap: 1rem 1.75rem; max-width: none; align-items: start }
form > :is(h2, footer) { grid-column: 1 / -1; margin: 0 }
footer { flex-wrap: wrap }

@media (min-width: 52rem) {
  form { grid-template-columns: minmax(0, 5fr) minmax(0, 6fr) }
}

.measurements, .preview { display: grid; grid-template-columns: minmax(0, 1fr); gap: 0.9rem }
.pair { display: grid; grid-template-columns: repeat(2, minmax(0, 1fr)); gap: 0.75rem; align-items: start }

.preview { padding: clamp(0.5rem, 2vw, 1rem); border-radius: 12px; background: var(--paper) }
.preview > * { margin: 0 }
