.alert { margin-bottom: var(--gutter); }
.refusal { display: flex; gap: 0.6rem; align-items: center; }
.refusal p { flex: 1; }

section.missing { gap: 0.8rem; align-items: start; max-width: 40rem; margin: 2rem auto; }
h2 { margin: 0; font: 600 1.45rem / 1.15 var(--serif); }
