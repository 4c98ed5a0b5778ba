.readout {
  display: grid;
  grid-template-columns: repeat(auto-fit, minmax(26%, 1fr));
  gap: 0.8rem;
  margin: 0.5rem 0 0;
  padding: 0;
  list-style: none;
}

li {
  position: relative;
  margin: 0;
  padding-bottom: 0.45rem;
  box-shadow: inset 0 -4px var(--muted);
}

b { color: var(--ink); }
small { display: block; font-size: 0.78rem; color: var(--muted-foreground); }
i { position: absolute; left: 0; bottom: 0; height: 4px; background: var(--ink); }
@media (width < 30rem) { strong { display: block; } }
