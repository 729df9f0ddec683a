.pair { display: grid; grid-template-columns: 1fr 1fr; gap: 1rem; align-items: start }
dl { display: grid; grid-template-columns: auto 1fr; gap: 0.1rem 0.9rem }
dt { font-weight: 700; color: var(--primary-text) }
dd { margin: 0; letter-spacing: 0.08em }
