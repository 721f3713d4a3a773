figure { margin: 0; padding-inline: 0.6rem }

.trunk { position: relative; height: 4.5rem }
.trunk svg { position: absolute; width: 100%; height: 100%; fill: var(--bark) }

.log {
  position: absolute;
  top: 50%;
  display: grid;
  place-content: center;
  overflow: hidden;
  border: 1.5px solid #3d2410;
  border-radius: 4px;
  background: repeating-linear-gradient(178deg, #0000 0 7px, #0000000d 7px 9px), var(--grade);
  color: var(--on-grade);
  font-size: 0.85rem;
  font-weight: 700;
  white-space: nowrap;
  translate: 0 -50%;
}

.fault { position: absolute; inset-block: 0 }
.mark[data-kind=rot] { background: repeating-linear-gradient(135deg, #24150bdd 0 4px, #b0937566 4px 8px) }
.mark[data-kind=bend] { border-left: 3px dashed #e0431c; margin-left: -1.5px }
.mark[data-kind=knots] { background: radial-gradient(#0000 18%, #3d241088 24% 42%, #0000 48%) 0 0 / 14px 14px }
.mark[data-kind=holes] { background: radial-gradient(#24150baa 22%, #0000 30%) 0 0 / 7px 7px }

/* A blemish is drawn along the top of its log, clear of the grade's name. */
.fault:is([data-kind=knots], [data-kind=holes]) { inset-block: calc(50% - 23px) calc(50% + 9px) }

.ruler { position: relative; height: 1.5rem; margin-top: 0.3rem; border-top: 1px solid var(--muted-foreground) }
.ruler span {
  position: absolute;
  padding-top: 5px;
  background: linear-gradient(currentColor 0 0) top / 1px 5px no-repeat;
  color: var(--muted-foreground);
  font-size: 0.75rem;
  white-space: nowrap;
  translate: -50%;
}

figcaption { display: flex; flex-wrap: wrap; gap: 0.2rem 1rem; margin: 0.2rem -0.6rem 0; font-size: 0.85rem }
figcaption span { display: flex; align-items: center; gap: 0.4rem }
figcaption i { width: 14px; height: 14px }
figcaption i[data-kind=bend] { width: 3px }
figcaption i:is([data-kind=knots], [data-kind=holes]).mark { background-color: #e8b45f }
