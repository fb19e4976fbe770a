.welcome {
  display: grid;
  align-content: center;
  align-items: center;
  gap: 2rem 4rem;
  max-width: 62rem;
  min-height: 90dvh;
  margin-inline: auto;
  padding: 2rem 1.25rem;
}

@media (min-width: 52rem) { .welcome { grid-template-columns: 1fr 24rem } }

h1 { font-size: clamp(2rem, 5vw, 3.25rem); line-height: 1.1; color: var(--primary-text) }
.lead { margin-block: .75rem 1.75rem; font-size: 1.125rem; color: var(--muted-foreground) }
ul { display: grid; gap: .75rem; padding: 0; list-style: none }
li { display: flex; align-items: center; gap: .75rem; margin: 0 }
li :global(svg) { flex: none; color: var(--primary-text) }
