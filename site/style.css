@import "stet/look";

@palette { color: #1d6b52; gray: warm }

:root {
  --radius: 8px;
  --page: light-dark(#f3f0e8, #141513);
  --panel: light-dark(#fff, #1e201d);
  --uphill: light-dark(#d9541e, #f58a54);
  --downhill: light-dark(#16876a, #45c29e);
  --pinned: light-dark(#6d3fd1, #b59bfa);
  --water: light-dark(#1672c4, #6cb6f7);
  --too-fast: light-dark(#c4173c, #ff7a93);
}

:root, body { background: var(--page); font-variant-numeric: tabular-nums; }
h2 { margin: 0; font-size: 1.05rem; }

.page { max-width: 90rem; margin-inline: auto; padding: 0 1.25rem 2rem; }

main {
  display: grid;
  grid-template-columns: 22.5rem minmax(0, 1fr);
  gap: 1rem;
  align-items: start;
}

.inputs, .results { display: grid; grid-template-columns: minmax(0, 1fr); gap: 1rem; }

.outputs {
  display: grid;
  grid-template-columns: minmax(0, 1fr) minmax(19rem, min-content);
  gap: 1rem;
  align-items: start;
}

.panel {
  padding: 1.1rem;
  border: 1px solid var(--border);
  border-radius: 14px;
  background: var(--panel);
}

.overview { display: grid; grid-template-columns: minmax(0, 1fr); gap: 0.75rem; }

.input { flex-wrap: nowrap; align-items: baseline; column-gap: 0.2rem; }
.input input { flex: 1; width: 0; min-width: 0; }

.input .unit {
  color: var(--muted-foreground);
  font-size: 0.8rem;
  font-weight: 400;
  white-space: nowrap;
}

.hint { margin: 0; color: var(--muted-foreground); font-size: 0.85rem; }

/* The editors' lists of points, stops and pins. */
.editors { padding-top: 0.4rem; }
.editors [role="tablist"] { justify-content: space-between; gap: 0.4rem; max-width: 24rem; }

.editor {
  display: grid;
  grid-template-columns: minmax(0, 1fr);
  gap: 0.6rem;
  padding-top: 0.8rem;
}

.entries {
  display: grid;
  gap: 0.3rem;
  max-height: 27rem;
  overflow-y: auto;
  margin: -3px;
  padding: 3px;
  list-style: none;
  outline: none;
}

.entries li, .entry-heads {
  display: grid;
  grid-template-columns: repeat(var(--fields, 2), minmax(0, 1fr)) 1.9rem;
  align-items: center;
  gap: 0 0.4rem;
}

.three { --fields: 3; }
.three .input { padding-inline: 0.45rem; }
.three .input input { padding-inline: 0; }
.entries small { grid-column: 1 / -1; }
.entry-heads { margin-bottom: -0.35rem; color: var(--muted-foreground); font-size: 0.8rem; }

/* A name has a line to itself. */
.named { gap: 0.8rem; }
.named li { row-gap: 0.2rem; }
.named li > input { grid-column: 1 / 3; font-weight: 700; }
.named li > input + * { grid-column: 1; }

@media screen and (width < 62rem) {
  .page { padding-inline: 0.6rem; }
  .panel { padding: 0.8rem; }
  main { grid-template-columns: minmax(0, 1fr); }

  /* In one column, the chart goes between the goal and the editors, so it's next to both. */
  .inputs, .results { display: contents; }
  .editors, .checkpoints, .outputs { order: 1; }
}

@media screen and (width < 46rem), screen and (62rem <= width < 72rem) {
  .outputs { grid-template-columns: minmax(0, 1fr); }
}

@media print {
  /* A band is longer than a sheet is wide. */
  @page { size: portrait; margin: 15mm; }
  :root, body { background: none; }
  .page { padding: 0; }
  .page .top-bar, .inputs, .overview, .page .checkpoints, .page .splits { display: none; }
  main, .results, .outputs { display: block; }
}
