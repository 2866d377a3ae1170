.grid { stroke: var(--border); }
.axis { fill: var(--muted-foreground); font-size: 11px; }
.title { font-weight: 700; }

.uphill { fill: var(--uphill); }
.downhill { fill: var(--downhill); }
.level { fill: var(--foreground); }
.ground { fill: var(--panel); }

.ridge {
  fill: none;
  stroke: var(--foreground);
  stroke-width: 2;
  stroke-linejoin: round;
}

.drop {
  fill: var(--water);
  stroke: var(--panel);
  stroke-width: 3;
  paint-order: stroke;
}

.steps { fill: none; stroke: var(--muted-foreground); }
.unpinned { stroke: var(--pinned); stroke-dasharray: 2 3; }
.bar line { stroke: currentColor; stroke-width: 3; }

.bar text {
  fill: currentColor;
  stroke: var(--panel);
  stroke-width: 4;
  stroke-opacity: 0.6;
  stroke-linejoin: round;
  paint-order: stroke;
  font-size: 12px;
  font-weight: 700;
}

.pinned { color: var(--pinned); }
.too-fast { color: var(--too-fast); }
.pinned rect, .too-fast rect { fill: currentColor; opacity: 0.22; }

.stripe { fill: var(--foreground); opacity: 0.25; }
.posts { stroke: currentColor; stroke-width: 3; }

.limit { stroke: var(--too-fast); stroke-dasharray: 5 4; }

.limit-label {
  fill: var(--too-fast);
  stroke: var(--panel);
  stroke-width: 3;
  paint-order: stroke;
  font-size: 11px;
}
