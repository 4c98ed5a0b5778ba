.replay-bar {
  display: flex;
  gap: 0.6rem;
  align-items: center;
  min-height: 2.3rem;
  margin-top: 0.6rem;
}

button { flex: none; }
p { flex: 1; }
[role="status"] { color: var(--foreground); }
