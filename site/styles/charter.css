dialog.charter { width: min(32rem, 100vw); max-width: none; }
.charter h2 { margin: 0; font-size: 1.3rem; }

.articles { display: grid; gap: 1.25rem; margin: 1.25rem 0 0; padding-inline-start: 1.4rem; }
.articles li::marker { color: var(--primary-text); font-weight: 700; }
.articles h3 { margin: 0; font-size: 1rem; }
.articles li > p { margin: 0.25rem 0 0; }

.bands { display: grid; grid-template-columns: repeat(3, 1fr); gap: 0.5rem; margin: 0.75rem 0 0; }
.bands div { padding: 0.6rem 0.75rem; border-radius: var(--radius); background: var(--board); }
.bands dt { color: var(--board-muted); font-size: 0.8rem; }
.bands dd { margin: 0; color: var(--amber); font: 700 1.3rem var(--font-board); }

.guarantee { padding: 1rem 1.25rem; border: 1px solid var(--rule); border-radius: 14px; background: var(--selected); }
.guarantee label { font-weight: 600; }
.guarantee p { margin: 0.4rem 0 0; color: var(--muted-foreground); }
.articles .guarantee { margin-top: 0.75rem; }
