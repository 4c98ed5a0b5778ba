.caption { margin-bottom: 0.6rem; }
.ledger { overflow-wrap: normal; }
b { color: var(--ink); }
.link[aria-pressed="true"] { font-weight: 700; }
.ledger :global(tr:has([aria-pressed="true"])) { --row-background: var(--muted); }
.ledger :global(tr) { --row-background: var(--card); }
.ledger :global(:is(td, th)) { height: 2.1rem; padding: 0.2rem 0.5rem; }
