label {
  display: flex;
  gap: 0.4rem;
  align-items: center;
  font-weight: normal;
  white-space: nowrap;
  color: var(--muted-foreground);
}

select { width: auto; max-width: 10rem; text-overflow: ellipsis; }
header { margin-bottom: 0.3rem; }

.maps {
  display: grid;
  grid-template-columns: repeat(auto-fill, minmax(max(12.5rem, 30%), 1fr));
  gap: 1rem 0.8rem;
  margin-block: 0.8rem;
}

@media (width < 44rem) { .maps { grid-template-columns: minmax(0, 1fr); } }
.map { display: grid; grid-template-columns: minmax(2.4rem, auto) minmax(0, 1fr); gap: 0.25rem; align-content: end; margin: 0; }
figcaption { grid-column: 2; margin: 0; font-size: 0.85rem; color: var(--muted-foreground); }
figcaption b { color: var(--ink); }
.up, .across { display: grid; font-size: 0.7rem; color: var(--muted-foreground); }
.up { grid-template-columns: minmax(0, 1fr); grid-auto-rows: 1fr; place-items: center end; white-space: nowrap; }
.up .clipped { max-width: 4rem; }
.across { grid-column: 2; grid-template-columns: repeat(var(--columns), minmax(0, 1fr)); text-align: center; }
.across > * { grid-row: 1; }
.all-columns { grid-column: 1 / -1; }

.regions {
  display: grid;
  grid-column: 2;
  grid-template-columns: repeat(var(--columns), minmax(0, 1fr));
  gap: 3px;
}

.region {
  position: relative;
  display: grid;
  place-content: center;
  gap: 0;
  height: 3rem;
  padding: 0;
  border-radius: 0.3rem;
  background: color-mix(in srgb, var(--ink) var(--shade), var(--card));
  text-align: center;
  line-height: 1.15;
}

.region small { font-size: 0.68rem; color: var(--foreground); }
.region:hover { box-shadow: inset 0 0 0 2px var(--ink); }
.region[aria-pressed="true"] { box-shadow: inset 0 0 0 2px var(--foreground); }
.barely { border: 1px dashed var(--ink); background: var(--hatch); color: var(--ink); }
.outside { opacity: 0.4; }
.region :global(svg) { position: absolute; top: 3px; right: 3px; }

.coverage :global(svg) {
  width: 0.8rem;
  height: 0.8rem;
  fill: currentColor;
  color: var(--foreground);
}

.starred { font-size: 0.88rem; }
.starred :global(svg) { display: inline; margin-right: 0.35rem; }
