.opening { display: grid; padding-block: 0.25rem; text-align: center }
.opening strong { color: var(--primary-text); font: 700 clamp(1.8rem, 7vw, 2.5rem) / 1.15 var(--font-heading) }
.opening :is(span, small) { color: var(--muted-foreground) }

dl { display: grid; gap: 0.3rem; padding-top: 0.75rem; border-top: 1px solid var(--border) }
dl div { display: flex; justify-content: space-between; gap: 1rem }
dt { font-weight: 400 }
dd { margin: 0; color: inherit; font-weight: 600; font-variant-numeric: tabular-nums }

.offer { display: grid; gap: 0.4rem; padding-top: 0.75rem; border-top: 1px solid var(--border) }
.offer p { margin: 0 }
