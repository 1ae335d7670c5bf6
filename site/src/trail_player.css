.console { position: sticky; z-index: 2; top: 0; padding-bottom: 0.5rem; background: var(--background); }

.readout {
  display: grid;
  grid-template-columns: auto minmax(0, 1fr);
  align-items: baseline;
  gap: 0.3rem 0.75rem;
  margin: 0;
  padding: 0.55rem 0.75rem;
  border-radius: var(--radius);
  background: var(--side);
}

dt { color: var(--muted-foreground); font-size: 0.8rem; }
dd { min-height: 1.4rem; margin: 0; }
.standing { font-weight: 600; }
.waiting { display: flex; flex-wrap: wrap; align-items: baseline; gap: 0.25rem; }

@media (prefers-reduced-motion: no-preference) {
  .waiting .piece { animation: join-path 0.3s ease-out; }
}

@keyframes join-path { from { opacity: 0; translate: 0 0.6rem; } }
