.address { font-family: var(--font-mono, monospace); font-size: .8125rem; overflow-wrap: anywhere }

.meter { display: grid; gap: .3rem; width: 11.5rem }
.tally { font-size: .8125rem; color: var(--muted-foreground); white-space: nowrap }
.slots { display: flex; gap: 3px }
.slots span { flex: 1; height: .6rem; border: 1px dashed var(--muted-foreground); border-radius: 2px }
.slots .received { border: 0; background: var(--success) }

/* The stripes tell a promise from a review in hand without relying on color. */
.slots .promised {
  border: 1px solid var(--primary-text);
  background: repeating-linear-gradient(135deg, var(--primary-text) 0 2px, transparent 2px 5px);
}
