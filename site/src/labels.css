.sound-code { font-size: 0.8em; color: var(--muted-foreground) }

.line-label { display: flex; flex-wrap: wrap; gap: 0.25rem 1.1rem; font-size: 0.94rem }
.line-label > span { display: inline-flex; align-items: center; gap: 0.35rem }
.line-label strong { letter-spacing: 0.05em; text-transform: uppercase; color: var(--primary-text) }
.line-label :global(svg) { color: var(--muted-foreground) }

.byline { display: flex; flex-wrap: wrap; align-items: center; gap: 0.1rem 0.5rem; font-size: 0.94rem }
