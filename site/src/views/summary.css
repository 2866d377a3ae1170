.summary {
  display: flex;
  flex-wrap: wrap;
  align-items: last baseline;
  gap: 0.75rem 2.25rem;
  margin: 0;
}

dt { color: var(--muted-foreground); font-size: 0.8rem; }

dd {
  margin: 0;
  font-size: 1.35rem;
  font-weight: 700;
  line-height: 1.25;
}

dd small { font-size: 0.8rem; font-weight: 400; color: var(--muted-foreground); }
.finish { margin-inline-end: auto; }

.finish dd {
  font-size: 3rem;
  font-weight: 800;
  line-height: 1;
  letter-spacing: -0.03em;
}

.missed dd { color: var(--too-fast); }

@media (width < 46rem) {
  .summary { justify-content: space-between; column-gap: 0.5rem; }
  .finish { width: 100%; }
  dd { font-size: 1.1rem; }
}
