.shortfalls {
  display: grid;
  grid-template-columns: repeat(auto-fill, minmax(min(19rem, 100%), 1fr));
  gap: 1rem;
  padding: 0;
  list-style: none;
}

.shortfall { position: relative; display: flex; flex-direction: column; gap: .4rem; margin: 0 }
.shortfall:hover { background: var(--accent) }
.shortfall h3 { font-size: 1.0625rem; line-height: 1.35; overflow-wrap: anywhere }
.shortfall a { color: inherit; text-decoration: none }
.shortfall a::after { content: ""; position: absolute; inset: 0 }
.eyebrow.danger { color: var(--destructive) }
.reasons { flex: 1; margin-bottom: .4rem; font-size: .875rem; color: var(--muted-foreground) }
