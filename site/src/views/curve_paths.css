.band { fill: var(--ink); opacity: 0.11; }
.curve { fill: none; stroke: var(--ink); stroke-width: 2.5; stroke-linejoin: round; }
.replay { fill: none; stroke: var(--ink); stroke-width: 2; }
.drawing:has(+ .replays) .curve { stroke-opacity: 0.3; }
@media (prefers-reduced-motion: no-preference) { .replays { animation: unroll 1.2s linear; } }
@keyframes unroll { from { clip-path: inset(-2px 100% -2px -2px); } to { clip-path: inset(-2px); } }
