header { display: flex; flex-wrap: wrap; align-items: center; gap: 0.5rem 1rem }
hgroup { flex: 1 1 18rem }
.row-buttons { display: flex; justify-content: end }
.fields { display: grid; grid-template-columns: 1fr 1fr; gap: 0.9rem; align-items: start }
.fields :global(label) { min-width: 0; margin: 0 }
.fields :global(.full) { grid-column: 1 / -1 }
