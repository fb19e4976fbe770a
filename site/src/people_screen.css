.name { margin-inline-end: .25rem }

/* On a phone's card, an address would break up if it shared a line with the role and the load. */
:global(td.address) { flex-basis: 100% }
