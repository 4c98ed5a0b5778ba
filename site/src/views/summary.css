.verdict { min-height: 7.6rem; }

.eyebrow {
  display: flex;
  flex-wrap: wrap;
  gap: 0.2rem 0.6rem;
  align-items: center;
  min-height: 1.5rem;
  color: var(--muted-foreground);
}

h2 {
  margin: 0.1rem 0 0.5rem;
  font: 600 clamp(1.45rem, 2.3vw, 2.15rem) / 1.15 var(--serif);
  letter-spacing: -0.015em;
}

.details { max-width: 58rem; font-size: 1rem; }

.methods {
  display: grid;
  grid-template-columns: repeat(auto-fit, minmax(12.5rem, 1fr));
  gap: var(--gutter);
  margin: 0;
  padding: 0;
  list-style: none;
}

.method {
  display: grid;
  gap: 0.35rem;
  align-content: space-between;
  margin: 0;
  padding-block: 0.7rem;
}

.method header {
  display: flex;
  flex-wrap: wrap;
  gap: 0.3rem;
  align-items: center;
  min-height: 1.5rem;
}

.method label { margin-inline-end: auto; font-weight: 650; font-size: 1rem; color: var(--ink); }
.left-out > :not(header) { opacity: 0.6; }

.tag {
  padding: 0.05rem 0.45rem;
  border: 1px solid var(--ink);
  border-radius: 1rem;
  font-size: 0.72rem;
  font-weight: 600;
  color: var(--ink);
  white-space: nowrap;
}

.tag.fair { background: var(--ink); color: var(--card); }

.best strong { font: 600 1.45rem / 1.1 var(--serif); }
.best span, .spent { font-size: 0.8rem; color: var(--muted-foreground); }
.spent b { color: var(--foreground); }

.tally { width: 100%; max-width: 24rem; stroke-width: 1.5; }
.finished { fill: var(--ink); stroke: var(--ink); }
.failed { fill: none; stroke: var(--ink); }
.outside { fill: var(--border); }
