/* The form marks the authors as invalid while it asks "Keep mine" or "Use theirs". It quotes the
   other editor's value for a plain field, but can't for a list. */
.their-authors { display: none; margin: .5rem 0 -.75rem; font-weight: 600; overflow-wrap: anywhere }
[aria-invalid=true] > .their-authors { display: block }
