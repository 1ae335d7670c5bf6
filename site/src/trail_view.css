.trail { --lane-width: 1.15rem; --dot-at: 0.85rem; margin: 0; padding: 0; list-style: none; }
li { display: flex; margin: 0; padding-inline: 0.25rem 0.5rem; border-radius: 0.4rem; transition: opacity 0.2s; }
li { scroll-margin-block: 9rem 3rem; }
li.ahead { opacity: 0.3; }
li[aria-current="step"] { background: color-mix(in srgb, var(--primary) 11%, transparent); }

.said { display: flex; flex: 1; flex-wrap: wrap; align-items: baseline; gap: 0 0.5rem; min-width: 0; padding-block: 0.2rem; }
.why { color: var(--muted-foreground); font-size: 0.82rem; overflow-wrap: anywhere; }
.place { margin-inline-start: auto; color: var(--muted-foreground); font-size: 0.74rem; }
.hop { flex-basis: 100%; }
.target { color: var(--next); font-weight: 600; }
.follow .why { color: var(--foreground); }
.stop .why, li:last-child .place { color: var(--tone); font-weight: 600; }
.stop .piece { --lane: var(--tone); }

.track { display: flex; flex: none; }
.track i { position: relative; width: var(--lane-width); }

.paused::before, .active::before {
  content: "";
  position: absolute;
  inset: 0 auto 0 calc(50% - 1.5px);
  border-left: 3px solid var(--lane);
  opacity: 0.2;
}

/* The solid part of a row's own lane: all of it, or just the part before or after its dot. */
.active::after {
  content: "";
  position: absolute;
  inset: 0 auto 0 calc(50% - 1.5px);
  border-left: 3px solid var(--lane);
}

:is(.follow, li:last-child) .active::after, li:last-child i::before { bottom: calc(100% - var(--dot-at)); }
:is(.finish, li:first-child) .active::after, li:first-child .active::before { top: var(--dot-at); }

b {
  position: absolute;
  z-index: 1;
  top: var(--dot-at);
  left: 50%;
  width: 9px;
  height: 9px;
  border-radius: 50%;
  background: var(--lane);
  translate: -50% -50%;
}

.follow b { width: 14px; height: 14px; border: 3px solid var(--next); background: var(--background); }
li:last-child b { width: 14px; height: 14px; background: var(--tone); }
.stop b { border-radius: 2px; rotate: 45deg; }

:is(.follow, .finish) .siding::after {
  content: "";
  position: absolute;
  left: -50%;
  right: calc(50% - 1.5px);
  border: 0 solid var(--next);
  border-right-width: 3px;
}

li.follow .siding::after { top: calc(var(--dot-at) - 1.5px); bottom: 0; border-top-width: 3px; border-top-right-radius: 0.7rem; }
li.finish .siding::after { top: 0; height: calc(var(--dot-at) + 1.5px); border-bottom-width: 3px; border-bottom-right-radius: 0.7rem; }
