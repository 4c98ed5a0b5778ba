.parallel { --axis-height: max(6.3rem, 4.05rem + var(--lanes) * 1.175rem); }
.kept { color: var(--foreground); }

.axes {
  --axis-offset: 2.2rem;
  --last-row: 4.5rem;
  position: relative;
  display: grid;
  grid-template-rows: repeat(var(--axes), minmax(var(--axis-height), 1fr)) var(--last-row);
  grid-template-columns: minmax(0, 1fr);
  flex: 1;
  margin: 0.6rem 0.6rem 0;
  user-select: none;
}

.threads { top: var(--axis-offset); height: calc(100% - var(--last-row)); will-change: transform; }
.thread { fill: none; stroke: var(--ink); stroke-width: 1; stroke-opacity: 0.3; }
.thread.packed { stroke-opacity: 0.04; }
.thread.crowded { stroke-opacity: 0.17; }
.thread.sparse { stroke-opacity: 0.65; }
.few .thread:not(.outside) { stroke-opacity: 0.75; }
.thread.outside { stroke: var(--muted-foreground); stroke-opacity: 0.04; }
.halo { fill: none; stroke: var(--card); stroke-width: 6; }
.inspected { fill: none; stroke: var(--ink); stroke-width: 2.5; }

.score-axis { position: relative; padding-top: var(--axis-offset); }
.score-axis p { text-align: center; font-size: 0.82rem; font-weight: bold; }

.score-line {
  position: relative;
  height: 1.2rem;
  border-top: 1.5px solid var(--muted-foreground);
  font-size: 0.7rem;
}

.score-line span { position: absolute; top: 0.2rem; translate: -50% 0; white-space: nowrap; }

/* Without the charts alongside, the verdict stays in sight while an axis is brushed. */
.echo {
  position: sticky;
  bottom: 0.5rem;
  margin-top: 0.6rem;
  padding: 0.45rem 0.7rem;
  border-radius: 0.5rem;
  background: var(--foreground);
  color: var(--card);
  font-size: 0.85rem;
}

@media (width >= 62rem) { .echo { display: none; } }
