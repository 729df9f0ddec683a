h2 { margin-block-start: 0.75rem; font-size: 1.25rem }
.reply { --gap: 0.5rem; padding: 0.25rem 0 0.25rem 1.1rem; border-inline-start: 3px solid var(--border) }
.reply + .reply, .reply + form { margin-block-start: 0.5rem }
textarea { min-height: 7rem }
