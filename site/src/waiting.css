.sheet { gap: 0.4rem }
header { display: flex; flex-wrap: wrap; align-items: baseline; justify-content: space-between; column-gap: 1rem }
strong { color: light-dark(#2f7321, #8ad46f) }

dl { display: grid; grid-template-columns: auto 1fr auto; align-items: center; gap: 0.1rem 0.6rem; font-size: 0.875rem }
dt { margin: 0; color: var(--muted-foreground); font-weight: 400 }
dd { margin: 0; font-variant-numeric: tabular-nums; text-align: end }

.bar { display: block; height: 0.55rem; border-radius: 1rem; background: var(--bark) }
.bar.grown { background: #56a03a }
