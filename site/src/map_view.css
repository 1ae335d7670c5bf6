.map {
  --wire: light-dark(#8f92d9, #7477c4);
  margin: 1rem 0 0.75rem;
  border: 1px solid var(--border);
  border-radius: 0.8rem;
  background: radial-gradient(var(--border) 1px, transparent 1.2px) 0 0 / 16px 16px, var(--side);
}

.scroller { overflow-x: auto; padding: 1.25rem 1.25rem 0.5rem; }
.board { position: relative; margin-inline: auto; }
figcaption { margin: 0; padding: 0 1.25rem 0.6rem; text-align: center; }

.board > svg { position: absolute; width: 100%; height: 100%; }
path { fill: none; stroke: var(--wire); stroke-width: 2; vector-effect: non-scaling-stroke; }
path.dashed { stroke-dasharray: 4 4; }

.slot { position: absolute; }
.from-left::before, .from-above::before { content: ""; position: absolute; border: 5px solid transparent; }
.from-left::before { top: calc(50% - 5px); right: 100%; border-left: 8px solid var(--wire); border-right: 0; }
.from-above::before { bottom: 100%; left: calc(50% - 5px); border-top: 8px solid var(--wire); border-bottom: 0; }

.face {
  display: flex;
  align-items: center;
  justify-content: start;
  gap: 0.55rem;
  width: 100%;
  height: 100%;
  margin: 0;
  padding: 0 0.7rem;
  overflow: hidden;
  border: 1px solid color-mix(in srgb, var(--foreground) 20%, transparent);
  border-radius: 0.55rem;
  background: var(--card);
  line-height: 1.25;
  text-align: start;
}

button.face:hover { border-color: var(--primary); }
.face span { min-width: 0; }
strong, small { display: block; overflow: hidden; text-overflow: ellipsis; white-space: nowrap; }
strong { font-family: var(--font-mono); font-size: 0.84rem; }
small { color: inherit; font-size: 0.74rem; opacity: 0.75; }

.face.center {
  border-color: var(--primary);
  background: var(--primary);
  box-shadow: 0 4px 16px color-mix(in srgb, var(--primary) 35%, transparent);
  color: var(--primary-foreground);
}

.center :global(svg) { color: inherit; }
.face.ending { border: 2px solid var(--tone); background: color-mix(in srgb, var(--tone) 9%, var(--card)); }
.note { justify-content: center; font-size: 0.78rem; overflow-wrap: anywhere; }
