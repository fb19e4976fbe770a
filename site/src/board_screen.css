.shortfalls {
  display: grid;
  grid-template-columns: repeat(auto-fill, minmax(min(19rem, 100%), 1fr));
  gap: 1rem;
  margin-top: 1rem;
  padding: 0;
  list-style: none;
}

.shortfall { position: relative; display: flex; flex-direction: column; gap: .4rem; margin: 0 }
.shortfall:hover { background: var(--accent) }
.shortfall h3 { margin: 0; text-wrap: pretty; font-size: 1.0625rem; line-height: 1.35; overflow-wrap: anywhere }
.shortfall a { color: inherit; text-decoration: none }
.shortfall a::after { content: ""; position: absolute; inset: 0 }
.eyebrow.danger { color: var(--destructive) }
.reasons { flex: 1; margin: 0 0 .4rem; font-size: .875rem; color: var(--muted-foreground) }
