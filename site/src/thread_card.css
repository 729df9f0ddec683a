.thread-card { --gap: 0.6rem }
h2 { font-size: 1.3rem; line-height: 1.25 }
h2 a { color: inherit; text-decoration: none }
h2 a:hover { color: var(--primary-text); text-decoration: underline }
.excerpt { font-family: var(--font-heading); font-size: 1.06rem }

.history { display: flex; flex: 1 1 16rem; flex-wrap: wrap; gap: 0.15rem 1.1rem; font-size: 0.875rem; color: var(--muted-foreground) }
.history :global(svg) { margin-inline-end: 0.3rem }
.waiting { color: var(--warning) }
