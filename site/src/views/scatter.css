.caption { min-height: 2.5em; }
.dots { cursor: pointer; }
.dot { fill: var(--ink); fill-opacity: 0.75; }
.dot.crowded, .dot.packed { fill-opacity: 0.4; }
.dot.failed { fill: none; stroke: var(--ink); stroke-opacity: 0.7; }
.dot.outside { fill: var(--muted-foreground); fill-opacity: 0.11; stroke: none; }
.frontier { fill: none; stroke: var(--ink); stroke-width: 1.5; }

.ring {
  position: absolute;
  width: 12px;
  height: 12px;
  translate: -50% -50%;
  border-radius: 50%;
  background: var(--ink);
  box-shadow: 0 0 0 2px var(--card), 0 0 0 3.5px var(--foreground);
}
