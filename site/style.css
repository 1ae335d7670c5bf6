@import "stet/look";

@palette { color: #4b4fd6; gray: warm }

:root {
  --font-mono: ui-monospace, "SF Mono", "Cascadia Mono", "DejaVu Sans Mono", Menlo, monospace;
  --side: light-dark(#f7f5f0, #1b1a19);
  --good: light-dark(#15733f, #5fd08d);
  --bad: light-dark(#c0262d, #ff8b86);
  --odd: light-dark(#9a5b00, #f2b84b);
}

.is-works { --tone: var(--good); }
.is-broken { --tone: var(--bad); }
.is-loops { --tone: var(--odd); }

.kind-folder { flex: none; color: light-dark(#a9791c, #d8b064); }
.kind-file { flex: none; color: var(--muted-foreground); }
.kind-link { flex: none; color: var(--primary-text); }
.hint { color: var(--muted-foreground); font-size: 0.82rem; }

.app { display: grid; grid-template: auto minmax(0, 1fr) / minmax(0, 1fr); height: 100dvh; }

.top {
  display: flex;
  align-items: center;
  gap: 0.5rem 0.75rem;
  padding: 0.6rem 1rem;
  border-bottom: 1px solid var(--border);
}

.top h1 { margin: 0; font: 700 1.2rem Charter, Georgia, "Liberation Serif", serif; white-space: nowrap; }
.top p { margin: 0; overflow: hidden; text-overflow: ellipsis; white-space: nowrap; }

.logo {
  display: grid;
  flex: none;
  place-items: center;
  width: 1.9rem;
  height: 1.9rem;
  border-radius: 0.5rem;
  background: var(--primary);
  color: var(--primary-foreground);
}

.details { container-type: inline-size; max-width: 84rem; margin-inline: auto; padding: 0.5rem 1.5rem 3rem; }
