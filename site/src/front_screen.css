.conditions { margin-block: 0.75rem }
.conditions > div { padding-inline-start: 1rem; border-inline-start: 3px solid var(--primary-text) }
.conditions h3 { font-size: 1.1rem }
