.budget { cursor: ew-resize; container-type: size; }
.lead-story { min-height: 2.5em; }
.strip-note { padding-left: 2.2rem; font-size: 0.75rem; text-align: center; text-wrap: balance; }
.band { fill: var(--ink); opacity: 0.11; }
.curve { fill: none; stroke: var(--ink); stroke-width: 2.5; stroke-linejoin: round; }
.replay { fill: none; stroke: var(--ink); stroke-width: 2; }
.race:has(.replays) .curve { stroke-opacity: 0.3; }
@media (prefers-reduced-motion: no-preference) { .replays { animation: unroll 1.2s linear; } }
@keyframes unroll { from { clip-path: inset(-2px 100% -2px -2px); } to { clip-path: inset(-2px); } }

.curve-end, .handover { position: absolute; translate: -50% -50%; border-radius: 50%; }
.curve-end { width: 9px; height: 9px; background: var(--ink); box-shadow: 0 0 0 1.5px var(--card); }

.curve-end span {
  position: absolute;
  right: 0.55rem;
  bottom: 0.5rem;
  max-width: 5.5rem;
  translate: 0 calc(var(--drop) * 1cqh);
  font-weight: 650;
  color: var(--ink);
  text-shadow: 0 0 3px var(--card), 0 0 3px var(--card), 0 0 3px var(--card);
}

.curve-end.named-under span { top: 0.5rem; bottom: auto; }
.curve-end.early span { right: auto; left: 0.55rem; }
.handover { width: 13px; height: 13px; border: 2px solid var(--ink); background: var(--card); }

.cursor {
  position: absolute;
  inset-block: 0;
  border-left: 1.5px solid var(--foreground);
  translate: -50% 0;
}

.cursor b {
  position: absolute;
  bottom: 0.4rem;
  /* A long budget at the right end stays on the page. */
  translate: min(-50%, var(--along) * -1 + 2rem) 0;
  padding: 0.1rem 0.45rem;
  border-radius: 1rem;
  background: var(--foreground);
  color: var(--card);
  white-space: nowrap;
}
