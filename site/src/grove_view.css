.scene {
  --tree-height: clamp(9.5rem, 24vw, 15.5rem);
  --ground-height: clamp(3.25rem, 9vw, 4.25rem);
  --haze: light-dark(#fbeccb, #33291b);
  --earth: light-dark(#e9d3ab, #3a2c1c);
  position: relative;
  background: linear-gradient(var(--sheet), var(--haze) calc(100% - var(--ground-height)));
}

.hills { position: absolute; inset: auto 0 var(--ground-height); width: 100%; height: 42% }
.hills .far { fill: light-dark(#e6e3bd, #2f3020) }
.hills .near { fill: light-dark(#d2daa6, #303a24) }

.grove {
  position: relative;
  display: flex;
  justify-content: safe center;
  min-height: calc(var(--tree-height) + var(--ground-height));
  margin: 0;
  padding: 0 0.4rem;
  overflow: auto hidden;
  list-style: none;
  background: linear-gradient(var(--earth) 0 0) bottom / 100% var(--ground-height) no-repeat;
}

.grove > li { --leaf: light-dark(#6c9150, #587a42); flex: 1 0 2.5rem; min-width: 0; max-width: 8.5rem; margin: 0 }
.grove > [data-fate=wait] { --leaf: light-dark(#62b043, #56a03a) }
.grove > [data-fate=keep] { --leaf: light-dark(#357250, #2f6a4a) }
.grove > [data-fate=fell] { --leaf: light-dark(#dd9c40, #c4862f) }

.first-tree { position: absolute; top: 30%; left: 50%; height: 2.75rem; background: var(--sheet); white-space: nowrap; translate: -50% }

.standing { display: flex; flex-direction: column; align-items: center; justify-content: start; width: 100%; height: 100%; padding: 0; border: 0; gap: 0; outline-offset: -3px }
.standing:hover { background: linear-gradient(#0000, #8a4a1c1c) }
.standing svg { flex: none; width: 100%; height: var(--tree-height); overflow: visible; pointer-events: none }

.name {
  max-width: 100%;
  margin: 0.45rem 0 0.2rem;
  overflow: hidden;
  font-size: clamp(0.58rem, 1.8vw, 0.95rem);
  font-weight: 600;
  text-overflow: ellipsis;
  white-space: nowrap;
}

.fate {
  padding: 0.1em 0.65em;
  border-radius: 1em;
  font-size: 0.8rem;
  font-weight: 600;
  white-space: nowrap;
}
.standing .fate { padding-inline: clamp(2px, 0.7vw, 0.65em); font-size: clamp(0.58rem, 1.6vw, 0.8rem) }
.fate[data-fate=fell] { background: #b23a1a; color: white }
.fate[data-fate=wait] { background: #2f7321; color: white }
.fate[data-fate=keep] { background: #f5c842; color: #3b2a00 }
.fate[data-fate=stand] { background: light-dark(#0000000f, #ffffff1a) }

.shadow { fill: #0002 }
.bark { fill: var(--bark) }
.branches { fill: none; stroke: var(--bark); stroke-width: 6; stroke-linecap: round }
.leaves { fill: var(--leaf); transition: fill 0.35s }
.leaves.back { fill: color-mix(in oklab, var(--leaf), black 14%) }
.leaves.lit { fill: color-mix(in oklab, var(--leaf), #fff6c8 20%) }
.cloth { fill: #f5c842; stroke: #9a7410; stroke-linejoin: round }
.log { fill: var(--grade); stroke: #3d2410; stroke-width: 1.2 }

/* A tree that's to be felled has begun to go over. */
[data-fate=fell] .whole { rotate: 6deg }

@media (prefers-reduced-motion: no-preference) {
  .whole { transition: rotate 0.5s cubic-bezier(0.3, 1.4, 0.5, 1) }
}
