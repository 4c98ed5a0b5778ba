.unmatched-zone {
  position: absolute;
  inset-block: 0;
  background: var(--hatch);
  color: var(--muted-foreground);
  opacity: 0.55;
}

.lead-strip {
  position: relative;
  height: 1.35rem;
  margin: 0;
  padding: 0;
  list-style: none;
  background: var(--muted);
}

.lead-strip li {
  position: absolute;
  inset-block: 0;
  min-width: 2px;
  margin: 0;
  overflow: hidden;
  white-space: nowrap;
  container-type: inline-size;
}

.lead-strip div { display: grid; place-content: center; height: 100%; }
.ahead { grid-template-columns: minmax(0, auto); background: var(--ink); color: var(--card); font-weight: 650; }
.unmatched { color: var(--muted-foreground); }
@container (width < 3.3rem) { .lead-strip span { opacity: 0; } }
@container (width < 5.5rem) { .unmatched span { opacity: 0; } }
