.budget { cursor: ew-resize; container-type: size; }

.cursor {
  position: absolute;
  inset-block: 0;
  border-left: 1.5px solid var(--foreground);
  translate: -50% 0;
}

.cursor b {
  position: absolute;
  bottom: 0.4rem;
  /* A long budget at the right end stays on the page. */
  translate: min(-50%, var(--along) * -1 + 2rem) 0;
  padding: 0.1rem 0.45rem;
  border-radius: 1rem;
  background: var(--foreground);
  color: var(--card);
  white-space: nowrap;
}
