.welcome {
  display: grid;
  grid-template-columns: minmax(0, 34rem) minmax(0, 24rem);
  place-content: center;
  align-items: center;
  gap: 2.5rem 5rem;
  min-height: 100dvh;
  padding: 2rem 1.25rem;
}

.pitch { --gap: 1.25rem }
.emblem { width: 3.5rem; height: 3.5rem; color: var(--primary-text) }
h1 { font-size: clamp(2rem, 5vw, 3.1rem); line-height: 1.1 }
.lead { font-family: var(--font-heading); font-size: 1.2rem; color: var(--muted-foreground) }
ol { display: grid; gap: 0.6rem; padding-inline-start: 1.4rem }
li::marker { font-family: var(--font-heading); font-weight: 700; color: var(--primary-text) }

@media (width < 52rem) {
  .welcome { grid-template-columns: minmax(0, 30rem) }
}
