.listing { --code-min-height: 12rem; --code-max-height: 34dvh; width: 48rem; max-width: calc(100vw - 1.5rem); }
.listing[open] { display: flex; flex-direction: column; gap: 0.75rem; }
.listing > :global(*) { flex: none; max-width: none; margin: 0; }
code { font-weight: 600; white-space: nowrap; }
.problems p { margin: 0.15rem 0 0; overflow-wrap: anywhere; }
.problems code { white-space: normal; }
.found { margin-inline-end: auto; color: var(--muted-foreground); }
