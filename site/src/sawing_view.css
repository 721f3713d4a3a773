.sawing { display: grid; grid-template-columns: minmax(0, 1fr); gap: 0.75rem }

.sums { display: flex; flex-wrap: wrap; justify-content: end; gap: 0.25rem clamp(1rem, 4vw, 2rem); margin: 0; text-align: end }
.sums dt { color: var(--muted-foreground); font-size: 0.8rem; font-weight: 400 }
.sums dd { margin: 0; font-size: 0.95rem; font-variant-numeric: tabular-nums }
.sums div:last-child dd { font-weight: 700 }
.spare { margin: 0; font-size: 0.95rem }
.paid-as { display: block; font-size: 0.75rem }
