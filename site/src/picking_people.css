/* Chips push the input down to the last line of its box, and the link has to stay level with it. */
.picker-row { display: grid; grid-template-columns: minmax(0, 1fr) auto; align-items: end; gap: .75rem }
.picker-row:has(:global(.field-error)) { align-items: start }
.picker-row > button { min-height: 1.875rem; margin-block: 1px; font-size: .8125rem; line-height: 1.1 }
.search { display: grid; gap: .375rem }
.search > :global(:not(small)), .search :global(input[name]) { width: 100%; max-width: none }

/* A match wraps, so that a phone cuts none of it off. Its later lines are indented, so that a name
   can't start one with an address and pass for another match. */
.search :global([role=option]) {
  flex: none;
  padding-block: .4rem;
  padding-inline-start: 1.75rem;
  text-indent: -1.25rem;
  line-height: 1.25;
  white-space: normal;
  overflow-wrap: anywhere;
}

@media (max-width: 44rem) {
  .picker-row > button { max-width: 7em; white-space: normal }
}
