.marks > div { position: absolute; pointer-events: none; }
.checkpoint-line { margin-left: -0.5px; border-left: 1px dashed var(--foreground); opacity: 0.6; }

.checkpoint-name {
  overflow: hidden;
  background: var(--panel);
  font-size: 11px;
  text-align: center;
  text-overflow: ellipsis;
  white-space: nowrap;
}
