.line-filter { display: grid; gap: 2px; margin-inline: -0.6rem }
small { display: block }

.line-filter a {
  display: flex;
  align-items: center;
  justify-content: space-between;
  gap: 0.75rem;
  padding: 0.45rem 0.6rem;
  border-radius: var(--radius);
  color: inherit;
  text-decoration: none;
}

.line-filter a:hover { background: var(--secondary) }
.line-filter a[aria-current] { background: var(--accent) }

.line-select { display: none }
.line-select select { width: 100%; min-width: 0; text-overflow: ellipsis }

/* At this width, .with-aside puts its aside below. */
@media (width < 60rem) {
  .line-select { display: grid }
  .your-lines { display: none }
}

.own-queries ul { padding: 0; list-style: none }
.own-queries li a { font-family: var(--font-heading); font-size: 1.05rem; line-height: 1.25; color: inherit; text-decoration: none }
.own-queries li a:hover { text-decoration: underline }
