@import "stet/look";

@palette { color: #4b4fd6; gray: warm }

:root {
  --font-mono: ui-monospace, "SF Mono", "Cascadia Mono", "DejaVu Sans Mono", Menlo, monospace;
  --side: light-dark(#f7f5f0, #1b1a19);
  --good: light-dark(#15733f, #5fd08d);
  --bad: light-dark(#c0262d, #ff8b86);
  --odd: light-dark(#9a5b00, #f2b84b);
  --line-1: light-dark(#4b4fd6, #a3a7ff);
  --line-2: light-dark(#08727f, #55cfdc);
  --line-3: light-dark(#a8308f, #f296dd);
  --line-4: light-dark(#5c6f0a, #bdd25c);
}

.is-works, .fate-unharmed { --tone: var(--good); }
.is-broken, .fate-breaks { --tone: var(--bad); }
.is-loops, .fate-redirected, .fate-may_break { --tone: var(--odd); }
.fate-revived { --tone: var(--primary-text); }

.kind-folder { flex: none; color: light-dark(#a9791c, #d8b064); }
.kind-file { flex: none; color: var(--muted-foreground); }
.kind-link { flex: none; color: var(--primary-text); }
.hint { color: var(--muted-foreground); font-size: 0.82rem; }

.app { display: grid; grid-template: auto auto minmax(0, 1fr) / minmax(0, 1fr); height: 100dvh; }
.unkept { max-width: none; margin: 0; border-radius: 0; }

.top {
  display: flex;
  align-items: center;
  gap: 0.5rem 0.75rem;
  padding: 0.6rem 1rem;
  border-bottom: 1px solid var(--border);
}

.top h1 { margin: 0; font: 700 1.2rem Charter, Georgia, "Liberation Serif", serif; white-space: nowrap; }
.top p { margin: 0; overflow: hidden; text-overflow: ellipsis; white-space: nowrap; }

.logo {
  display: grid;
  flex: none;
  place-items: center;
  width: 1.9rem;
  height: 1.9rem;
  border-radius: 0.5rem;
  background: var(--primary);
  color: var(--primary-foreground);
}

.details { container-type: inline-size; max-width: 84rem; margin-inline: auto; padding: 0.5rem 1.5rem 3rem; }

.section-head { display: flex; align-items: center; gap: 0.35rem; min-height: 2.9rem; }
.section-head h3 { margin: 0 0.3rem 0 0; font-size: 1rem; }

/* A piece of a path has the color of the link that brought it in. */
.lane-0 { --lane: light-dark(#55524c, #b9b4aa); }
.lane-1 { --lane: var(--line-1); }
.lane-2 { --lane: var(--line-2); }
.lane-3 { --lane: var(--line-3); }
.lane-4 { --lane: var(--line-4); }
.next-1 { --next: var(--line-1); }
.next-2 { --next: var(--line-2); }
.next-3 { --next: var(--line-3); }
.next-4 { --next: var(--line-4); }

code { padding: 0; border: 0; background: none; font: 0.8rem / 1.5 var(--font-mono); overflow-wrap: anywhere; }

.piece {
  padding: 0.05rem 0.4rem;
  border-radius: 0.3rem;
  background: color-mix(in srgb, var(--lane) 12%, transparent);
  color: var(--lane);
  font-weight: 600;
}

.ideas { display: flex; flex-wrap: wrap; align-items: center; gap: 0.35rem; margin-top: 0.6rem; }
.ideas button { border-radius: 1rem; font-weight: 400; }
.ideas [aria-pressed="true"] { background: color-mix(in srgb, var(--primary) 14%, transparent); color: var(--primary-text); }
[role="tabpanel"] { padding-top: 1.1rem; }

.stacked { overflow-y: auto; }
.folded-tree { margin: 0; padding: 0; border: 0; border-radius: 0; background: var(--side); }
.folded-tree summary { padding: 0.6rem 0.9rem; }
.folded-tree nav.tree-pane { height: 50dvh; }

@media (max-width: 50rem) {
  .top { padding-inline: 0.9rem; }
  .top h1 { font-size: 1.05rem; line-height: 1.1; white-space: normal; }
  .top p { display: none; }
  .details { padding-inline: 0.9rem; }
}
