.hero {
  display: grid;
  grid-template-columns: repeat(auto-fit, minmax(min(26rem, 100%), 1fr));
  align-items: center;
  gap: 2.5rem 4rem;
  padding: 1.5rem var(--gutter) 2.5rem;
  background: var(--board);
  color: var(--board-text);
}

.hero h1 { margin: 0; color: inherit; font-size: clamp(2.3rem, 4.6vw, 3.9rem); line-height: 1.05; }
.hero em { display: block; color: var(--amber); }
.hero h1 + p { max-width: 30rem; margin: 1.25rem 0 1.75rem; color: var(--board-muted); font-size: 1.15rem; }
.hero button { min-height: 3rem; padding-inline: 1.4rem; color: inherit; font-size: 1.05rem; }
.hero button:hover { background: #ffffff1f; }
.hero .start { border: 0; background: var(--amber); color: var(--board); font-weight: 700; }
.hero .start:hover { background: #ffd37a; }
.hero :focus-visible, .masthead :focus-visible { outline-color: var(--board-text); }

.showcase > ul { display: flex; flex-wrap: wrap; gap: 0.5rem; margin: 1rem 0 0; padding: 0; list-style: none; }
.showcase > ul li { margin: 0; padding: 0.4rem 0.75rem; border-radius: var(--radius); background: #1c2c44; }
.showcase > ul b { color: var(--amber); font-family: var(--font-board); }

.samples { display: grid; grid-template-columns: repeat(auto-fit, minmax(min(20rem, 100%), 1fr)); gap: 1rem; padding: 1.75rem var(--gutter) 2.5rem; }
.samples h2 { grid-column: 1 / -1; margin: 0; font-size: 1.4rem; }
.samples .ticket { grid-template: auto 1fr auto / minmax(0, 1fr); align-items: start; gap: 0.4rem; text-align: start; white-space: normal; transition: border-color 0.15s; }
.samples .ticket:hover { border-color: var(--primary); }
.samples b { font-size: 1.1rem; }
.samples .stub { display: block; margin-top: 0.5rem; color: var(--primary-text); font-weight: 600; }

.small-print { margin: 0; padding: 0 var(--gutter) 2rem; color: var(--muted-foreground); font-size: 0.85rem; }
