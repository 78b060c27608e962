.album { width: min(52rem, 100vw - 1.5rem); max-width: none; background: var(--paper) }
header { display: flex; justify-content: space-between; align-items: start; gap: 1rem }
h2 { font-family: var(--font-heading); font-size: 1.5rem }

.cells { display: grid; grid-template-columns: repeat(7, 1fr); border: 4px double var(--gold) }
.cell { display: grid; align-content: start; justify-content: center; justify-items: center; gap: 0; min-height: 8.2rem; padding: 0.3rem 0; border: 0.5px solid var(--rule); border-radius: 0; font-size: 0.8rem; line-height: 1.2 }
.cell:hover { background: var(--paper-shade) }
.own, .waiting { width: auto; height: 5.5rem }
.own { color: var(--ink) }
.waiting { color: var(--rule) }

@media screen and (width < 44rem) {
  .cells { grid-template-columns: repeat(4, minmax(0, 1fr)) }
}

@media print {
  footer, header button { display: none }
}
