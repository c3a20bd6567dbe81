.board { padding: 1.25rem; border-radius: 14px; background: var(--board); color: var(--board-text); box-shadow: 0 0 0 1px #ffffff1a; }
.board > p { margin: 0; color: var(--board-muted); }

.eyebrow, .board > .eyebrow {
  margin: 0 0 0.75rem;
  color: var(--board-muted);
  font: 600 0.72rem var(--font-board);
  letter-spacing: 0.12em;
  text-transform: uppercase;
}

.chart {
  --day: #3a5278;
  --night: #050b16;
  --traveled: #7fd1f5;
  display: grid;
  grid-template-columns: minmax(4.75rem, 19%) minmax(0, 1fr);
  gap: 0.5rem;
  margin: 0;
}

.chart svg { overflow: visible; }
.chart text { fill: currentColor; font: 11.5px var(--font-board); }

.stops { position: relative; margin: 0; padding: 0; list-style: none; font-size: 0.85rem; line-height: 1.25; }
.stops li { position: absolute; inset-inline: 0; max-height: 80px; margin: 0; overflow: hidden; overflow-wrap: anywhere; }
.stops small { display: block; color: var(--board-muted); font-size: 0.72rem; }

.day { fill: var(--day); }
.night { fill: var(--night); stroke: var(--day); stroke-width: 0.5; }
.midnight { fill: var(--board-muted); }
.chart .weekday { color: var(--board-muted); font-size: 9.5px; }

.line-booked { stroke: var(--board-muted); stroke-width: 1.5; stroke-dasharray: 4 4; }
.line-layover { stroke: var(--traveled); stroke-width: 1.5; }
.line-travel { stroke: var(--traveled); stroke-width: 3; }
.line-wait { stroke: var(--traveled); stroke-width: 5; }
.chart .decisive { stroke: var(--amber); }

/* A halo keeps a label readable where a line passes behind it. */
.time text, .chart text.lost { paint-order: stroke; stroke: var(--board); stroke-width: 4; }
.time { color: var(--board-muted); }
.time.real { color: var(--board-text); }
.time circle { fill: currentColor; }
.time text { translate: 3px; }
.time.departure text { text-anchor: end; translate: -1px; }
.time.given-up text { text-anchor: middle; }

.chart .lost { color: #ff8272; text-anchor: middle; }
.chart text.lost { font: 700 17px var(--font-sans); }

.bracket line { stroke: var(--amber); }
.chart .bracket text { color: var(--amber); font-size: 13px; font-weight: 700; text-anchor: end; }

.chart figcaption { display: flex; flex-wrap: wrap; grid-column: 1 / -1; gap: 0.25rem 1rem; color: var(--board-muted); font-size: 0.78rem; }
.key::before { content: ""; display: inline-block; width: 1.1rem; margin-inline-end: 0.4rem; vertical-align: middle; }
.key-booked::before { border-top: 2px dashed; }
.key-travel::before { border-top: 3px solid var(--traveled); }
.key-decisive::before { border-top: 3px solid var(--amber); }
.key-night::before { height: 0.65rem; border: 1px solid var(--day); background: var(--night); }
