.checkpoints {
  container: checkpoints / inline-size;
  display: grid;
  grid-template-columns: minmax(0, 1fr);
  gap: 0.6rem;
}

.checkpoints :global(tr) { --row-background: var(--panel); }

.checkpoints :global(:is(td, th)) {
  height: auto;
  padding-block: 0.25rem;
  background: var(--row-background);
}

.checkpoints :global(:is(td, th) + *) { padding-inline: 0.75rem 0; }
.name { white-space: normal; overflow-wrap: anywhere; }
.late { color: var(--too-fast); font-weight: 700; }
.leaving { font-weight: 700; }
small { display: block; color: var(--muted-foreground); font-weight: 400; white-space: nowrap; }

.heading { display: none; }

/* In a narrow panel, a row takes three lines. The data table's own cards would take eight. */
@container checkpoints (width < 40rem) {
  .checkpoints :global(thead) { display: none; }
  .heading:not(:only-child) { display: block; }

  .checkpoints :global(tbody tr) {
    display: grid;
    grid-template-columns: repeat(4, 1fr);
    column-gap: 0.4rem;
    padding-block: 0.4rem;
    border-top: 1px solid var(--border);
  }

  .checkpoints :global(tbody td) { padding: 0.15rem 0; border: none; text-align: start; }
  .checkpoints :global(td:first-child) { grid-column: 1 / -1; }
  .checkpoints :global(td:has(.hills)) { grid-column: span 2; }
}
