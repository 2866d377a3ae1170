.checkpoints { display: grid; grid-template-columns: minmax(0, 1fr); gap: 0.6rem; }
.checkpoints :global(tr) { --row-background: var(--panel); }

.checkpoints :global(:is(td, th)) {
  height: auto;
  padding-block: 0.25rem;
  background: var(--row-background);
}

.name { white-space: normal; overflow-wrap: anywhere; }
.late { color: var(--too-fast); font-weight: 700; }
.leaving { font-weight: 700; }
small { display: block; color: var(--muted-foreground); font-weight: 400; white-space: nowrap; }
