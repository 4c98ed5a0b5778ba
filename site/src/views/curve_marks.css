.curve-end, .handover { position: absolute; translate: -50% -50%; border-radius: 50%; }
.curve-end { width: 9px; height: 9px; background: var(--ink); box-shadow: 0 0 0 1.5px var(--card); }

.curve-end span {
  position: absolute;
  right: 0.55rem;
  bottom: 0.5rem;
  max-width: 5.5rem;
  translate: 0 calc(var(--drop) * 1cqh);
  font-weight: 650;
  color: var(--ink);
  text-shadow: 0 0 3px var(--card), 0 0 3px var(--card), 0 0 3px var(--card);
}

.curve-end.named-under span { top: 0.5rem; bottom: auto; }
.curve-end.early span { right: auto; left: 0.55rem; }
.handover { width: 13px; height: 13px; border: 2px solid var(--ink); background: var(--card); }
