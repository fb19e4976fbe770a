.add-reviewer { max-width: none }

@media (min-width: 44rem) {
  .add-reviewer { grid-template-columns: 10rem auto 1fr; align-items: start; gap: .75rem }
  .add-reviewer > :global(:is(:first-child, :nth-child(n + 4))) { grid-column: 1 / -1 }

  /* This lines the button up with the date, below its label. */
  .add-reviewer > button { margin-top: 1.625rem }
}
