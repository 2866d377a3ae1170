svg {
  width: 100%;
  max-width: 28rem;
  margin-inline: auto;
  overflow: visible;
  touch-action: none;
  user-select: none;
}

text { font-size: 10.5px; text-anchor: middle; }

polyline {
  fill: none;
  stroke: var(--foreground);
  stroke-width: 2;
  stroke-linejoin: round;
}

.axis { fill: var(--muted-foreground); }
.flat { stroke: var(--muted-foreground); stroke-dasharray: 2 3; }
.course { fill: var(--foreground); opacity: 0.07; }

.knot { fill: var(--downhill); cursor: ns-resize; outline: none; }
.knot.slower { fill: var(--uphill); }

.knot text {
  fill: var(--foreground);
  stroke: var(--panel);
  stroke-width: 3;
  paint-order: stroke;
  font-weight: 700;
}

.reach { fill-opacity: 0; }
.knot:hover .reach { fill-opacity: 0.2; }
.knot:focus-visible .reach { stroke: var(--ring); stroke-width: 2; }

.styles { display: grid; grid-template-columns: 1fr 1fr; gap: 0.4rem; }
.styles [aria-pressed="true"] { background: var(--foreground); color: var(--panel); }
