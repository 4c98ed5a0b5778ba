/* An em is two digits here, since a query in `ch` would send every test of a log to Chromium. */
.whole-labels { container-type: inline-size; position: relative; height: 1rem; font-size: 2ch; }

span {
  position: absolute;
  left: var(--at);
  translate: clamp(-1 * (var(--at) + var(--overhang)), -50%, 100cqw - var(--at) + var(--overhang) - 100%) 0;
  padding-inline: var(--padding);
  border-radius: 0.25rem;
  background: color-mix(in srgb, var(--card) 88%, transparent);
  font-size: 0.7rem;
  line-height: 1rem;
  white-space: nowrap;
}

/* A query can't read a variable, so each of `row_widths` has its own. */
@container (width < 6em) { .from-12 { display: none; } }
@container (width < 8em) { .from-16 { display: none; } }
@container (width < 10em) { .from-20 { display: none; } }
@container (width < 12em) { .from-24 { display: none; } }
@container (width < 14em) { .from-28 { display: none; } }
@container (width < 16em) { .from-32 { display: none; } }
@container (width < 18em) { .from-36 { display: none; } }
@container (width < 20em) { .from-40 { display: none; } }
@container (width < 22em) { .from-44 { display: none; } }
@container (width < 24em) { .from-48 { display: none; } }
@container (width < 28em) { .from-56 { display: none; } }
@container (width < 32em) { .from-64 { display: none; } }
@container (width < 40em) { .from-80 { display: none; } }
@container (width < 56em) { .from-112 { display: none; } }
