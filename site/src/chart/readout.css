.readout {
  position: absolute;
  top: 0;
  bottom: 6px;
  width: 0;
  border-left: 1px solid var(--muted-foreground);
  pointer-events: none;
}

p {
  width: max-content;
  margin: -4px 0 0;
  padding: 0.15rem 0.6rem;
  border-radius: 6px;
  background: var(--foreground);
  color: var(--panel);
  font-size: 0.8rem;
}
