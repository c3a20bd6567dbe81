.questions { display: grid; gap: 1rem; align-content: start; min-width: 0; }
.questions > * { min-width: 0; }

.pair { display: grid; grid-template-columns: repeat(auto-fit, minmax(min(17rem, 100%), 1fr)); gap: 1rem 1.25rem; align-items: start; }
.pair:empty { display: none; }
.pair input, .pair select, .stub input { width: 100%; min-width: 0; }

/* The carrier's details are on a stub, below a perforation. */
.stub {
  display: grid;
  grid-template-columns: repeat(auto-fit, minmax(10rem, 1fr));
  gap: 0.75rem 1.25rem;
  margin-inline: -1.25rem;
  padding: 1rem 1.25rem 0;
  border-top: 2px dashed var(--rule);
}

.place-field { display: grid; gap: 0.5rem; }
.place-field .zone { font-size: 0.85rem; }
.code { margin-inline-end: 0.4rem; color: var(--primary-text); font-family: var(--font-board); }

fieldset { min-width: 0; margin: 0; padding: 0; border: 0; }
legend { margin-bottom: 0.35rem; padding: 0; font-size: inherit; font-weight: 500; }

.stamp-field, .fare { display: grid; gap: 0.4rem; }
.stamp-inputs { display: grid; grid-template-columns: 6fr 5fr; gap: 0.4rem; }
.stamp-inputs input { width: 100%; min-width: 0; }
.mistaken input { border-color: var(--destructive); }
.mistake { margin: 0; color: var(--destructive); font-size: 0.875rem; }

.choices { display: flex; flex-wrap: wrap; align-items: center; gap: 0.4rem; }
.choices small { margin-inline-start: 0.4rem; }
.choice { border: 1px solid var(--rule); border-radius: 2rem; background: var(--ticket); }
.choice:hover { border-color: var(--primary); }
.choice[aria-pressed="true"] { border-color: var(--primary); background: var(--primary); color: var(--primary-foreground); }

.connection { margin-inline-start: 1.25rem; padding-inline-start: 1rem; position: relative; }
.connection::before { content: ""; position: absolute; inset: -2.75rem auto -1rem 0; border-left: 3px dotted var(--input); }
.connection.link-together::before { border-left: 3px solid var(--primary); }

.add { min-height: 3rem; border: 2px dashed var(--rule); border-radius: 14px; background: none; box-shadow: none; }
.add:hover { background: var(--ticket); }

.schedule, .standing { flex-basis: 100%; margin: 0; font-size: 0.9rem; }
.standing { margin-top: 0.5rem; padding: 0.5rem 0.75rem; border-radius: var(--radius); background: var(--paper); }

.unbooked { display: grid; gap: 0.75rem; padding-inline-start: 0.9rem; border-inline-start: 3px solid var(--rule); }
.stop-place { display: grid; grid-template-columns: minmax(0, 1fr) auto; gap: 0.5rem; align-items: start; }
