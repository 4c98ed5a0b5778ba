.inspector { min-height: 2.95rem; margin-top: 0.5rem; }
b { color: var(--ink); }
span { color: var(--muted-foreground); }

ul {
  display: flex;
  flex-wrap: wrap;
  gap: 0.2rem;
  max-height: 6rem;
  overflow-y: auto;
  margin: 0.15rem 0 0;
  padding: 0;
  list-style: none;
}

li {
  margin: 0;
  padding: 0.05rem 0.35rem;
  border-radius: 0.3rem;
  background: var(--muted);
  font-size: 0.72rem;
}
