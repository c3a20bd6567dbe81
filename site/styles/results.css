.step.step-findings, .step.step-claims { grid-template-columns: minmax(0, 1fr); }

.to-do { display: grid; gap: 0.6rem; margin: 0; padding: 0; list-style: none; }
.to-do li { display: flex; align-items: center; justify-content: space-between; gap: 1rem; margin: 0; }
.to-do p { margin: 0; }
.to-do button { flex: none; }

.verdict { padding: clamp(1rem, 3vw, 2rem); }
.verdict h2 { max-width: 46rem; margin: 0 0 1.5rem; color: inherit; font-size: clamp(1.3rem, 3vw, 1.9rem); line-height: 1.25; }
.verdict .chart { grid-template-columns: minmax(4.75rem, 11%) minmax(0, 1fr); }

.bookings, .claims { display: grid; grid-template-columns: repeat(auto-fit, minmax(min(26rem, 100%), 1fr)); gap: 1rem; }
.booking { grid-template-rows: auto 1fr auto; }
.outcome { display: block; font-weight: 600; }

.chain { margin: 0; padding: 0; list-style: none; }
.chain li { --line: var(--input); position: relative; margin: 0; padding: 0 0 1rem 1.6rem; }
.chain li:last-child { padding-bottom: 0; }
.chain li.decisive { --line: #e09b00; }
.chain li::before { content: ""; position: absolute; top: 0.35rem; left: 0; width: 0.75rem; height: 0.75rem; border-radius: 50%; background: var(--line); }
.chain li:not(:last-child)::after { content: ""; position: absolute; inset: 1.1rem auto -0.35rem calc(0.375rem - 1px); border-left: 2px solid var(--line); }
.chain h4 { display: flex; flex-wrap: wrap; align-items: center; gap: 0.2rem 0.6rem; margin: 0; font-size: 1rem; line-height: 1.5; }
.chain p { max-width: 44rem; margin: 0.2rem 0 0; color: var(--muted-foreground); }

.summary { display: flex; flex-wrap: wrap; align-items: end; justify-content: space-between; gap: 1.25rem; padding: clamp(1rem, 3vw, 2rem); }
.so-far .total { margin-top: 1rem; padding-top: 1rem; border-top: 1px solid #ffffff26; }
.maybe { margin: 0.6rem 0 0; color: var(--board-muted); }

.flaps { display: flex; flex-wrap: wrap; gap: 0.08em; color: var(--amber); font: 700 1.75rem/1.35 var(--font-board); }
.summary .flaps { font-size: clamp(1.9rem, 6vw, 3.4rem); }
.flaps span { padding-inline: 0.14em; border-radius: 0.1em; background: linear-gradient(#263852 49%, var(--board) 49% 51%, #1c2c44 51%); }

.claim { display: flex; flex-direction: column; }
.claim h2 { min-width: 0; margin: 0; font-size: 1.5rem; overflow-wrap: anywhere; }
.owed { font-size: 1.5rem; font-variant-numeric: tabular-nums; }

.items { margin: 0; padding: 0; list-style: none; }
.items li { display: flex; justify-content: space-between; gap: 1rem; margin: 0; padding-block: 0.6rem; border-top: 1px solid var(--rule); }
.items b { font-variant-numeric: tabular-nums; white-space: nowrap; }
.items .printed { white-space: nowrap; }
.items small, .facts small { display: block; color: var(--muted-foreground); }
.unconfirmed { color: var(--muted-foreground); font-style: italic; }

.facts { padding: 0.9rem 1rem; border: 1px solid color-mix(in srgb, var(--amber) 45%, transparent); border-radius: 10px; background: var(--warning-soft); }
.facts h3 { margin: 0 0 0.5rem; color: var(--warning); font-size: 0.9rem; }
.facts b { font-weight: 500; }
.facts button { border: 1px solid var(--rule); background: var(--ticket); }

.summary label { width: 16rem; color: var(--board-muted); }
.summary input { border-color: var(--board-muted); background: #1c2c44; color: var(--board-text); }
.claim > button { min-height: 2.75rem; margin-top: auto; white-space: normal; }

dialog.letter-dialog { width: min(44rem, 100vw - 1.5rem); max-width: none; }
.letter { margin-top: 1.25rem; font: 1.05rem/1.55 var(--font-serif); white-space: pre-wrap; overflow-wrap: anywhere; }

@media print {
  .steps, .onward, .masthead { display: none; }
  .board { print-color-adjust: exact; }

  /* A PDF keeps the text that a backdrop only covers, and that has the other carriers' claims. */
  body:has(.letter) :not(.letter, :has(.letter)) { display: none; }
}
