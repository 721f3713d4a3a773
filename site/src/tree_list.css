.tree-list { outline: none }
.row-buttons { display: flex; justify-content: end }

/* On a tablet the measurements give way, so that the amounts and the controls aren't cut off. */
@media (40rem < width < 62rem) {
  .tree-list :global(:is(th, td):is(:nth-child(3), :nth-child(4))) { display: none }
}
