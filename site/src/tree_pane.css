.tree-pane {
  display: flex;
  flex-direction: column;
  gap: 0.5rem;
  height: 100%;
  padding: 0.75rem 0.5rem 0.5rem;
  background: var(--side);
}

.segmented { display: flex; margin-inline: 0.25rem; }
.segmented button { flex: auto; padding-inline: 0.4rem; white-space: nowrap; }
.rows { flex: 1; min-height: 0; border: 0; background: none; }
.hint { margin: 0; padding: 0.25rem 0.5rem; }

.entry { display: flex; align-items: center; gap: 0.4rem; min-width: 0; }
.name, .target { font-family: var(--font-mono); font-size: 0.8rem; white-space: pre; }
.target { overflow: hidden; text-overflow: ellipsis; color: var(--muted-foreground); font-size: 0.72rem; }
.entry :global(.badge) { flex: none; text-transform: lowercase; }
