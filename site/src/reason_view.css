.reason {
  display: flex;
  flex-wrap: wrap;
  align-items: center;
  gap: 0.5rem 1.5rem;
  padding: 0.6rem 0.8rem;
  border-radius: var(--radius);
  background: var(--match-background);
  font-size: 0.9rem;
}

.reason > p { flex: 100 1 14rem; margin: 0 }

.bars {
  display: grid;
  flex: 1 1 16rem;
  grid-template-columns: auto 1fr auto;
  align-items: center;
  gap: 0 0.5rem;
  font-size: 0.8rem;
  font-variant-numeric: tabular-nums;
  color: var(--muted-foreground);
}

.bar { display: block; min-width: 3px; height: 0.5rem; border-radius: 2px; background: var(--primary-text) }
.track:nth-child(2) .bar { background: var(--warning-mark) }
