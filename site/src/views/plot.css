.plot {
  display: grid;
  grid-template: minmax(15rem, 1fr) auto / 2.7rem minmax(0, 1fr);
  flex: 1;
  padding: 0.9rem 0.5rem 0 0;
  font-size: 0.75rem;
  user-select: none;
}

.y-ticks, .x-ticks, .area { position: relative; }

.y-ticks span, .x-ticks span {
  position: absolute;
  color: var(--muted-foreground);
  white-space: nowrap;
}

.y-ticks span { right: 0.45rem; translate: 0 -50%; }
.x-ticks { height: 1.3rem; }
.x-ticks span { top: 0.2rem; translate: -50% 0; }
.area { touch-action: pan-y; }
.under { grid-column: 2; }

.gridline {
  position: absolute;
  inset-inline: 0;
  border-top: 1px solid color-mix(in srgb, var(--border) 70%, transparent);
}

.x-title { text-align: center; color: var(--muted-foreground); }
