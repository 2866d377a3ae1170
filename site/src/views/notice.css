.notice {
  display: flex;
  flex-wrap: wrap;
  align-items: center;
  gap: 0.4rem 0.6rem;
  min-height: 2.75rem;
  padding: 0.4rem 0.75rem;
  border-radius: var(--radius);
  background: color-mix(in srgb, var(--tone) 11%, transparent);
  color: var(--tone);
}

.passed { --tone: var(--downhill); }
.no_limit { --tone: var(--muted-foreground); }
.refused { --tone: var(--too-fast); }
p { flex: 1 1 14rem; margin: 0; color: var(--foreground); overflow-wrap: anywhere; }
button { background: var(--foreground); color: var(--panel); }
