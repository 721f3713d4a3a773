@import "stet/look";

@palette { color: #8a4a1c; gray: warm }

:root {
  --font-size: 16px;
  --font-heading: "Iowan Old Style", "Palatino Linotype", Georgia, "Noto Serif", "Liberation Serif", serif;
  --radius: 10px;

  --paper: light-dark(#f8f2e6, #17130f);
  --sheet: light-dark(#fffdf8, #221c16);
}

body { background: var(--paper) }

.page {
  display: grid;
  grid-template-columns: minmax(0, 1fr);
  gap: 1.25rem;
  max-width: 70rem;
  margin-inline: auto;
  padding: 1.25rem clamp(0.75rem, 3vw, 2rem) 4rem;
}

.masthead { display: flex; align-items: center; gap: 0.75rem }
.masthead > svg { flex: none; width: 2.5rem; height: 2.5rem; color: var(--primary-text) }
.masthead h1 { font-size: clamp(1.35rem, 4vw, 1.8rem); line-height: 1.1 }

.hero {
  overflow: hidden;
  border: 1px solid var(--border);
  border-radius: 18px;
  background: var(--sheet);
}

.hero-words {
  display: grid;
  grid-template-columns: repeat(auto-fit, minmax(min(19rem, 100%), 1fr));
  gap: 0.5rem 3rem;
  padding: clamp(1rem, 3vw, 1.75rem) clamp(1rem, 3vw, 1.75rem) 0.5rem;
}
