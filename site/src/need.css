.question { display: grid; gap: 0.5rem; align-content: start }
.question label { font: 700 1.25rem var(--font-heading) }
.question .input { height: 3.25rem; font-size: 1.6rem; font-weight: 600 }
.question .input input { font: inherit; font-variant-numeric: tabular-nums }

/* The answer keeps its height as the sum changes, so that the trees below don't jump. */
.verdict { min-height: 7rem }
.verdict h2 { font-size: clamp(1.7rem, 4vw, 2.4rem); line-height: 1.15 }
.verdict p { margin-top: 0.4rem; font-size: 1.05rem }
.sell-to { font-weight: 600; overflow-wrap: anywhere }
