.splits { display: grid; grid-template-columns: minmax(0, 1fr); gap: 0.6rem; }
.splits :global(tr) { --row-background: var(--panel); }

.splits :global(:is(td, th)) {
  height: auto;
  padding-block: 0.25rem;
  background: var(--row-background);
}

.total { margin: 0; text-align: end; color: var(--muted-foreground); }
.total strong { color: var(--foreground); }
.splits .over-limit { color: var(--too-fast); }
.stopped { color: var(--water); }

small {
  display: block;
  color: var(--muted-foreground);
  font-size: 0.75em;
  white-space: nowrap;
}

button { margin-block: -0.2rem; color: var(--muted-foreground); }
button[aria-pressed="true"] { background: var(--pinned); color: var(--panel); }

.splits :global(tr:has([aria-pressed="true"])) {
  --row-background: color-mix(in srgb, var(--pinned) 10%, var(--panel));
}

@media (width < 30rem) {
  .splits :global(:is(td, th)) { padding-inline: 0.2rem; }
}
