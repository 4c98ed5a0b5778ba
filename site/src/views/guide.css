.question {
  display: inline-flex;
  align-items: center;
  gap: 0.2rem;
  font-size: inherit;
  font-weight: 600;
}

.notes { padding: 0.8rem 1rem; }
h2 { margin: 0 0 0.7rem; font: 600 1.15rem var(--serif); }

dl {
  display: grid;
  grid-template-columns: repeat(auto-fill, minmax(16rem, 1fr));
  gap: 1rem 1.6rem;
  margin: 0;
}

dl div { display: block; }
dt { font-weight: 650; color: var(--foreground); }
dd { margin: 0.15rem 0 0; font-size: 0.85rem; color: var(--muted-foreground); }
