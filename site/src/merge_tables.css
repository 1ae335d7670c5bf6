section { margin-bottom: 1rem; }
.side { white-space: normal; overflow-wrap: anywhere; }
.side small { color: var(--muted-foreground); font-size: 0.78rem; }
