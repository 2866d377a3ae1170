figure { margin: 0; }
figcaption { margin-top: 0.35rem; }
#chart { position: relative; user-select: none; }
svg { display: block; width: 100%; overflow: visible; }
.no-paces { fill: var(--muted-foreground); }
