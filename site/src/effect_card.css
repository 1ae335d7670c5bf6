.effect {
  margin-top: 0.6rem;
  padding: 0.5rem 0.9rem 0.7rem;
  border: 1px solid var(--border);
  border-inline-start: 4px solid var(--tone);
  border-radius: 0.6rem;
  background: var(--card);
}

header { display: flex; flex-wrap: wrap; align-items: center; gap: 0.1rem 0.6rem; margin-bottom: 0.3rem; }
h4, h5, p { max-width: none; margin: 0; overflow-wrap: anywhere; }
h4 code { font-size: 0.9rem; font-weight: 700; }
h5 { color: var(--muted-foreground); font-size: 0.75rem; font-weight: 400; }

.stages { display: grid; grid-template-columns: minmax(0, 1fr); gap: 0.4rem 1.25rem; }
@container (min-width: 46rem) { .stages { grid-template-columns: repeat(3, minmax(0, 1fr)); } }
.is-path { font-family: var(--font-mono); font-size: 0.8rem; }
.after p { color: var(--tone); font-weight: 600; }
.steps { margin-top: 0.5rem; }

.repair {
  display: flex;
  flex-wrap: wrap;
  align-items: baseline;
  gap: 0.2rem 0.6rem;
  margin-top: 0.55rem;
  padding-top: 0.55rem;
  border-top: 1px dashed var(--border);
  font-size: 0.82rem;
}

.repair label { margin-inline-end: 0.6rem; font-size: inherit; white-space: nowrap; }

ins {
  padding: 0.1rem 0.45rem;
  border-radius: 0.3rem;
  background: color-mix(in srgb, var(--good) 13%, transparent);
  color: var(--good);
  text-decoration: none;
  user-select: all;
}

ins code { font-weight: 700; }
del { background: none; color: inherit; text-decoration: none; }
