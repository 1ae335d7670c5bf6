.fields { display: flex; flex-wrap: wrap; align-items: center; gap: 0.6rem 0.9rem; }
.fields label { white-space: nowrap; }
.alert, .empty, .summary { margin-block: 1.25rem 1rem; }
.more { margin-top: 0.6rem; }

.summary {
  display: flex;
  flex-wrap: wrap;
  align-items: center;
  justify-content: space-between;
  gap: 0.75rem 1.5rem;
  padding: 1rem 1.25rem;
  border: 1px solid var(--border);
  border-radius: 0.8rem;
  background: var(--side);
}

.plan { flex-basis: 100%; max-width: none; margin: 0; font-size: 1rem; }
.plan code { font-size: 0.95rem; font-weight: 600; }
.tally { display: flex; flex-wrap: wrap; gap: 0.5rem 2rem; margin: 0; }
.tally dt { color: var(--muted-foreground); font-size: 0.82rem; }
.tally dd { margin: 0; color: var(--tone); font-size: 1.9rem; font-weight: 700; line-height: 1.15; }
.tally .zero dd { color: var(--muted-foreground); font-weight: 400; }
.skips { flex-basis: 100%; max-width: none; margin: 0; text-align: end; }
.unharmed { margin-top: 1rem; }
@container (max-width: 30rem) { .tally { display: grid; flex-basis: 100%; grid-template-columns: 1fr 1fr; } }
