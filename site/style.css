@import "stet/look";

@palette { color: #33415c; gray: warm; buttons: ink }

:root {
  --serif: "Iowan Old Style", Charter, Georgia, "Liberation Serif", serif;
  --paper: light-dark(#f6f4ef, #131312);
  --gutter: 0.9rem;
  --hatch: repeating-linear-gradient(135deg, color-mix(in srgb, currentColor 22%, transparent) 0 1px, transparent 1px 6px);
}

/* Anything with a method's class draws in that method's ink. */
.nimbus, .m1 { --ink: light-dark(#c2410c, #fb923c); }
.heron, .m2 { --ink: light-dark(#1d4ed8, #7aa7ff); }
.baseline, .m3 { --ink: light-dark(#0b815a, #5fd9a0); }
.m4 { --ink: light-dark(#a21caf, #e879f9); }
.m5 { --ink: light-dark(#856400, #f0dc4e); }
.m6 { --ink: light-dark(#3f4b5b, #c4ccd6); }

html, body { background: var(--paper); font-variant-numeric: tabular-nums; }
p { margin: 0; }

.page { max-width: 104rem; margin-inline: auto; padding: 0 1.25rem 2rem; }

/* An opened log's names can be longer than a line. */
.top-bar ~ * { overflow-wrap: anywhere; }

.top-bar {
  display: flex;
  flex-wrap: wrap;
  gap: 0.5rem 1.25rem;
  align-items: center;
  justify-content: space-between;
  padding-block: 0.7rem;
  margin-bottom: var(--gutter);
  border-bottom: 1px solid var(--border);
}

.top-bar h1 {
  display: flex;
  gap: 0.5rem;
  align-items: center;
  margin: 0;
  font: 600 1.2rem var(--serif);
}

.top-bar .row { --gap: 0.1rem; }
.own-lab { max-width: 12rem; }

main, .summary, .charts {
  display: grid;
  grid-template-columns: minmax(0, 1fr);
  gap: var(--gutter);
}

main.waiting { display: block; }

/* On a wide screen, the axes stay beside whichever chart they're reshaping. */
@media (width >= 62rem) {
  main { grid-template-columns: clamp(20rem, 26vw, 26rem) minmax(0, 1fr); column-gap: 1.25rem; }
  main > * { grid-column: 2; }

  main > .parallel {
    grid-area: 1 / 1 / span 5;
    position: sticky;
    top: min(var(--gutter), 100vh - 12.5rem - var(--axes) * var(--axis-height));
    min-height: min(100vh - 5.5rem, 54rem);
    align-self: start;
  }
}

@media (width >= 80rem) {
  .charts { grid-template-columns: minmax(0, 3fr) minmax(0, 2.2fr); }
}

.panel {
  min-width: 0;
  padding: 0.9rem 1rem;
  border: 1px solid var(--border);
  border-radius: 0.7rem;
  background: var(--card);
}

section.panel { display: flex; flex-direction: column; }

section.panel > header {
  display: flex;
  flex-wrap: wrap;
  gap: 0.3rem 0.75rem;
  align-items: center;
  justify-content: space-between;
  min-height: 2rem;
}

section.panel > header h2 { margin: 0; font: 600 1.15rem var(--serif); }
.clipped { min-width: 0; overflow: hidden; text-overflow: ellipsis; white-space: nowrap; }
.caption { font-size: 0.82rem; line-height: 1.35; color: var(--muted-foreground); }

/* A drawing is stretched over its box, and its lines keep their width. */
.drawing { position: absolute; inset: 0; width: 100%; height: 100%; overflow: visible; }
.drawing path { vector-effect: non-scaling-stroke; }

@media (width < 40rem) {
  .page { padding-inline: 0.7rem; }
  .top-bar .segmented { order: 1; flex-wrap: wrap; width: 100%; }
  .own-lab { max-width: 100%; }
  .top-bar .segmented button { flex: auto; padding-inline: 0.3rem; }
  .top-bar { column-gap: 0; }
  .top-bar h1 { font-size: 1.1rem; }
  .top-bar .ghost { padding-inline: 0.6rem; }
}
