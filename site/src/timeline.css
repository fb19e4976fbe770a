.timeline {
  position: relative;
  display: grid;
  grid-template-columns: min(9rem, 28%) 1fr auto;
  align-items: center;
  gap: .5rem 1rem;
  margin-block: 1.5rem 1.25rem;
  font-size: .8125rem;
}

.name { overflow: hidden; text-overflow: ellipsis; white-space: nowrap }
.date { font-weight: 600; font-variant-numeric: tabular-nums }
.date.uncounted { font-weight: 400; color: var(--muted-foreground) }

.track { position: relative; height: .75rem; border-radius: 2px; background: var(--muted) }
.bar { position: absolute; inset-block: 0; min-width: 4px; border: 1px dashed; border-radius: 2px }
.bar.promised { border: 0; background: var(--primary-text) }
.bar.unconfirmed { color: var(--warning); background: var(--warning-soft) }
.bar.quiet, .bar.lapsed { color: var(--destructive); background: var(--destructive-soft) }

/* This lies over the tracks' column. */
.lines { position: absolute; grid-column: 2 / 3; inset: -.4rem 0 }
.line { position: absolute; inset-block: 0; border-left: 1px solid var(--muted-foreground) }
.line b { position: absolute; top: 100%; translate: -50%; font-weight: 400; color: var(--muted-foreground) }
.line.outlook { border-left: 2px solid var(--foreground) }
.line.outlook b { top: auto; bottom: 100%; font-weight: 600; color: var(--foreground) }
