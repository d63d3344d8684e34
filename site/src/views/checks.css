.setting { display: grid; grid-template-columns: 1fr 124px; align-items: center; gap: 16px }
.setting :global(label) { gap: 0 }

.ledger { display: grid; gap: 2px; margin: 0 }
.ledger > div { display: grid; grid-template-columns: 6.5em 1fr 6.5em; align-items: center; gap: 6px }
.ledger dt, .ledger dd { margin: 0 }
.amount { text-align: right; white-space: nowrap }
.surplus .amount, .shortage .amount { font-weight: 600 }

.bar { height: 9px; overflow: hidden; border-radius: 3px; background: var(--desk) }
.bar span { display: block; height: 100%; background: var(--cut) }
.dug .bar span { opacity: 0.5 }
.needed .bar span, .shortage .bar span { background: var(--fill) }
