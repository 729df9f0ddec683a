.figure { display: flex; align-items: center; gap: 0.75rem; font-weight: 600; line-height: 1.25 }
.figure strong { flex: none; font-family: var(--font-heading); font-size: 3rem; line-height: 1; color: var(--primary-text) }
