.allowances { display: grid; grid-template-columns: repeat(auto-fit, minmax(12rem, 1fr)); gap: 1rem; margin: 0; }
.allowances:empty { display: none; }
.allowances div { padding-inline-start: 0.75rem; border-inline-start: 3px solid var(--rule); }
.allowances dt { color: inherit; font-weight: 600; }
.allowances dd { margin: 0; color: var(--muted-foreground); font-size: 0.9rem; }

.receipts :is(tr, th, td) { background: var(--ticket); }
.receipts { padding: 0.5rem 0.75rem; outline: none; }
.receipts td.payer { white-space: normal; }
.receipts td.claimed { font-weight: 700; }
.what { display: grid; white-space: normal; overflow-wrap: anywhere; min-width: 8rem; }
.converted { display: grid; white-space: normal; overflow-wrap: anywhere; }
.row-buttons { display: flex; justify-content: end; }

.price { display: grid; grid-template-columns: 5rem minmax(0, 1fr); gap: 1rem 0.75rem; align-items: end; }
.price input { width: 100%; min-width: 0; }
.price > :is(.rate, .field-error) { grid-column: 1 / -1; }
.currency input { text-transform: uppercase; }
