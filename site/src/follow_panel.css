.question { display: grid; grid-template-columns: minmax(0, 1fr); gap: 1.1rem; }

.verdict { min-width: 0; padding-inline-start: 0.9rem; border-inline-start: 4px solid var(--tone); }
.verdict p { margin: 0; color: var(--tone); font-weight: 600; }
.verdict h2 { margin: 0.15rem 0 0; font-size: 1.15rem; overflow-wrap: anywhere; }
.verdict.is-works h2 { font-family: var(--font-mono); }
.verdict .climbs-out { margin-top: 0.25rem; color: var(--odd); font-size: 0.82rem; }

.answer { display: grid; grid-template-columns: minmax(0, 1fr); gap: 1.25rem 2rem; }

@container (min-width: 52rem) {
  .question, .answer { grid-template-columns: minmax(0, 7fr) minmax(0, 5fr); column-gap: 2rem; }
  .question { align-items: center; }
}
