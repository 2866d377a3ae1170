.hills { display: flex; font-size: 0.85em; white-space: pre; }
.hills span { flex: none; min-width: 2.9em; }
.up { color: color-mix(in srgb, var(--uphill) 80%, var(--foreground)); }
.down { color: color-mix(in srgb, var(--downhill) 80%, var(--foreground)); }
