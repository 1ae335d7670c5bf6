.path-field { display: flex; flex: 1 1 18rem; align-items: center; gap: 0.6rem; min-width: 0; }
span { font-weight: 600; }
@container (max-width: 38rem) { span { width: 2.5rem; } }
.path-field :global(input) { flex: 1; width: 100%; min-width: 0; height: 2.5rem; font: 1rem var(--font-mono); }
