.buyers { display: flex; flex-wrap: wrap; align-items: center; gap: 0.5rem 1rem }
.buyers > :global([role=tablist]) { flex: 0 1 auto; flex-wrap: wrap; min-width: 0; margin: 0 }
.tab-name { max-width: 11rem; overflow: hidden; text-overflow: ellipsis; white-space: nowrap }

.naming { display: flex; flex-wrap: wrap; align-items: end; gap: 0.5rem 1rem }
.naming > :global(label) { flex: 0 1 22rem; min-width: 0; overflow-wrap: anywhere }
