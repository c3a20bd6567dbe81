/* The page is tickets on a paper ground, under a departure board. */
:root {
  --radius: 8px;
  --font-size: 15px;
  --font-serif: "Iowan Old Style", Charter, Georgia, "Liberation Serif", serif;
  --font-board: ui-monospace, "SF Mono", Menlo, Consolas, "DejaVu Sans Mono", monospace;
  --paper: light-dark(#f5f1e8, #12161d);
  --ticket: light-dark(#fff, #1b212b);
  --rule: light-dark(#ddd5c4, #333c4a);
  --board: #0f1c30;
  --board-text: #eef2f8;
  --board-muted: #a3b3ca;
  --amber: #ffc247;
  --gutter: max(1rem, (100% - 76rem) / 2);
}

html, body { background: var(--paper); }

h1, h2 { font-family: var(--font-serif); font-weight: 600; letter-spacing: -0.01em; }

.masthead {
  display: flex;
  align-items: center;
  gap: 0.25rem;
  min-height: 3.75rem;
  padding: 0 var(--gutter);
  background: var(--board);
  color: var(--board-text);
}

.wordmark {
  display: flex;
  align-items: center;
  gap: 0.6rem;
  margin-inline-end: auto;
  color: inherit;
  font: 600 1.15rem var(--font-serif);
  text-decoration: none;
}

.masthead button { flex: none; color: var(--board-text); }
.masthead button:hover { background: #ffffff1f; }
.wordmark svg { color: var(--amber); }

.interview { padding: 1rem var(--gutter) 4rem; }

.ticket {
  display: grid;
  gap: 1rem;
  padding: 1.1rem 1.25rem 1.25rem;
  border: 1px solid var(--rule);
  border-radius: 14px;
  background: var(--ticket);
  scroll-margin: 5rem;
}

.ticket > * { min-width: 0; margin-block: 0; }
.ticket > header { display: flex; flex-wrap: wrap; align-items: center; gap: 0.25rem 0.75rem; }
.ticket h3 { margin: 0; font-size: 1.1rem; }

.steps { margin-bottom: 1.75rem; }
.steps [role="tab"] { gap: 0.5rem; min-height: 3rem; }

.step-number {
  display: grid;
  place-items: center;
  width: 1.6rem;
  height: 1.6rem;
  border: 1px solid var(--input);
  border-radius: 50%;
  font-size: 0.8rem;
}

[aria-selected="true"] .step-number { border-color: var(--primary); background: var(--primary); color: var(--primary-foreground); }

.step h1 { font-size: 2rem; outline: none; }
.onward { margin-top: 0.5rem; }
.onward button { min-height: 2.75rem; padding-inline: 1.1rem; }

.step { display: grid; grid-template-columns: minmax(0, 1fr); gap: 2rem; align-items: start; padding: 0; }

@media (min-width: 64rem) {
  .step { grid-template-columns: minmax(0, 1fr) 30rem; }
  .so-far { position: sticky; top: 1rem; }
}

/* On a phone, only the current step shows its name. */
@media (max-width: 44rem) {
  .wordmark { font-size: 1rem; }
  .masthead button { padding-inline: 0.5rem; }
  .masthead button svg { display: none; }
  .step h1 { font-size: 1.6rem; }
  .steps [role="tab"] { position: relative; }
  [aria-selected="false"] .step-name { position: absolute; width: 1px; overflow: hidden; clip-path: inset(50%); }
  .length { order: 1; flex-basis: 100%; }
}
