.tree-list { outline: none }
.row-buttons { display: flex; justify-content: end }
