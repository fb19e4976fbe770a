.add-reviewer { max-width: none }

@media (min-width: 44rem) {
  .add-reviewer { grid-template-columns: minmax(0, 1fr) 10rem auto; align-items: start; gap: .75rem }
  .add-reviewer > :global(:nth-child(n + 4)) { grid-column: 1 / -1 }

  /* This lines the button up with the fields, below their labels. */
  .add-reviewer > button { margin-top: 1.625rem }
}
