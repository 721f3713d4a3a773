@import "stet/look";

@palette { color: #8a4a1c; gray: warm }

:root {
  --font-size: 16px;
  --font-heading: "Iowan Old Style", "Palatino Linotype", Georgia, "Noto Serif", "Liberation Serif", serif;
  --radius: 10px;

  --paper: light-dark(#f8f2e6, #17130f);
  --sheet: light-dark(#fffdf8, #221c16);
  --bark: light-dark(#7d6650, #8d765e);
}

/* Each size grade has a color, which darkens like heartwood as the logs get larger. */
[data-rank="0"] { --grade: #f6e2b3; --on-grade: #3d2410 }
[data-rank="1"] { --grade: #e8b45f; --on-grade: #3d2410 }
[data-rank="2"] { --grade: #b35f17; --on-grade: white }
[data-rank="3"] { --grade: #8a3414; --on-grade: white }
[data-rank="4"] { --grade: #631f1c; --on-grade: white }
[data-rank="5"] { --grade: #431530; --on-grade: white }

html, body { background: var(--paper) }
h2, h3 { font-family: var(--font-heading); font-weight: 700; overflow-wrap: anywhere }

.page {
  display: grid;
  grid-template-columns: minmax(0, 1fr);
  gap: 1.25rem;
  max-width: 70rem;
  margin-inline: auto;
  padding: 1.25rem clamp(0.75rem, 3vw, 2rem) 4rem;
}

.masthead { display: flex; align-items: center; gap: 0.75rem }
.masthead > svg { flex: none; width: 2.5rem; height: 2.5rem; color: var(--primary-text) }
.masthead h1 { font-size: clamp(1.35rem, 4vw, 1.8rem); line-height: 1.1 }
.masthead nav { font-size: 0.9rem; text-align: end }
.masthead hgroup { flex: 1 }

@media screen and (max-width: 34rem) {
  .masthead nav { max-width: 4.5rem; font-size: 0.8rem }
  .masthead p { font-size: 0.85rem }
}

.hero {
  overflow: hidden;
  border: 1px solid var(--border);
  border-radius: 18px;
  background: var(--sheet);
}

.hero-words {
  display: grid;
  grid-template-columns: repeat(auto-fit, minmax(min(19rem, 100%), 1fr));
  gap: 0.5rem 3rem;
  padding: clamp(1rem, 3vw, 1.75rem) clamp(1rem, 3vw, 1.75rem) 0.5rem;
}

h2 { font-size: 1.5rem }
h3 { font-size: 1.25rem }

.part { display: grid; grid-template-columns: minmax(0, 1fr); gap: 0.9rem; align-content: start }
.part > * { margin-block: 0 }

.sheet {
  display: grid;
  grid-template-columns: minmax(0, 1fr);
  gap: 0.75rem;
  align-content: start;
  padding: clamp(0.8rem, 2.5vw, 1.25rem);
  border: 1px solid var(--border);
  border-radius: 14px;
  background: var(--sheet);
}
.sheet > * { margin-block: 0 }
.sheet :is(table, tr, th, td) { background: var(--sheet) }

/* A tree's logs are few, so their table is set close. On a phone it leaves out their volumes. */
.log-table { font-size: 0.875rem }
.log-table :is(th, td) { min-width: 0; height: auto; padding: 0.4rem 0.5rem }
.log-table th { white-space: normal }

@media (max-width: 30rem) {
  .log-table :is(th, td) { padding-inline: 0.3rem }
  .log-table :is(th, td):nth-child(4) { display: none }
  .log-table:has(.paid-as) :is(th, td) { padding-inline: 0.2rem; font-size: 0.78rem }
}

.steps { counter-reset: step }
.steps [role=tab] { height: 3rem; font-size: 1.05rem; font-weight: 600 }
.steps [role=tab]::before {
  display: grid;
  place-content: center;
  width: 1.5rem;
  height: 1.5rem;
  border-radius: 50%;
  background: var(--border);
  content: counter(step) / "";
  counter-increment: step;
  font-size: 0.8rem;
}
.steps [aria-selected=true]::before { background: var(--primary); color: var(--primary-foreground) }

.part > header { display: flex; flex-wrap: wrap; align-items: center; justify-content: space-between; gap: 0.5rem 1rem }

.notice {
  display: flex;
  flex-wrap: wrap;
  align-items: center;
  justify-content: space-between;
  gap: 0.5rem 1rem;
  padding: 0.6rem 0.7rem 0.6rem 1rem;
  border-radius: 12px;
  background: light-dark(#e7edd3, #28321d);
}
.notice.caution { background: light-dark(#fbe5ae, #44330f) }
.notice p { flex: 1 1 18rem; margin: 0; overflow-wrap: anywhere }
.example-prices { margin-bottom: 1.25rem }

/* On paper, the advice is a sheet to take out to the trees. */
@media print {
  :root { --font-size: 13px; --paper: white; --sheet: white }
  .page { display: block; padding: 0; print-color-adjust: exact }
  .page > * { margin-bottom: 1rem }
  .page .screen-only { display: none }
  .sheet, .hero { break-inside: avoid }
  hgroup { break-after: avoid }
}
