.top-bar {
  display: flex;
  flex-wrap: wrap;
  align-items: center;
  gap: 0.75rem;
  padding-block: 1rem;
}

hgroup { flex: 1 1 15rem; display: block; }

h1 {
  margin: 0;
  font-size: 1.3rem;
  font-weight: 800;
  line-height: 1.2;
  letter-spacing: -0.02em;
}

hgroup p { margin: 0; font-size: 0.85rem; color: var(--muted-foreground); }

.tools {
  display: flex;
  flex-wrap: wrap;
  align-items: center;
  gap: 0.35rem;
}

@media (width < 30rem) {
  .tools { width: 100%; justify-content: space-between; gap: 0.35rem 0; }
  .tools > :global(button:not(.icon)) { padding-inline: 0.5rem; }
}
