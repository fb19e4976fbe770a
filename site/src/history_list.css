.history { display: grid; gap: .875rem; padding: 0; list-style: none; font-size: .875rem }
.history li { margin: 0; overflow-wrap: anywhere }
.history p { margin: 0 }
.history :global(time) { font-size: .8125rem }

blockquote {
  margin-block: .3rem;
  padding: .5rem .75rem;
  border: 0;
  border-radius: var(--radius);
  background: var(--muted);
  color: var(--foreground);
  white-space: pre-wrap;
}
