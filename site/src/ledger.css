.ledger { display: grid; grid-template-columns: 100%; gap: 1rem; color: var(--mist) }
h2, p { margin: 0 }
.overview { font-size: 1rem }
