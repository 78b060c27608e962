.album { width: min(52rem, 100vw - 1.5rem); max-width: none; background: var(--paper) }
header { display: flex; flex-wrap: nowrap; justify-content: space-between; align-items: start; gap: 1rem }
h2 { font-family: var(--font-heading); font-size: 1.5rem }

.letters { display: grid; grid-template-columns: repeat(2, minmax(0, 1fr)); border: 4px double var(--gold) }
.letter-forms { display: grid; grid-template-columns: repeat(4, minmax(0, 1fr)); align-content: start; border: 0.5px solid var(--rule); break-inside: avoid }
h3 { grid-column: 1 / -1; margin: 0; padding: 0.4rem 0.75rem 0; font-family: var(--font-heading); font-size: 1rem; text-align: right }
.cell { display: grid; align-content: start; grid-template-columns: minmax(0, 1fr); justify-items: center; gap: 0; min-height: 7.6rem; padding: 0 0 0.3rem; border-radius: 0; font-size: 0.8rem; line-height: 1.2 }
.cell:hover { background: var(--paper-shade) }
.own, .waiting { width: auto; max-width: 100%; height: 5.2rem }
.own { color: var(--small-ink) }
.waiting { color: light-dark(var(--rule), #5a5138) }

@media screen {
  .covered { visibility: hidden }
}

@media screen and (width < 44rem) {
  .letters { grid-template-columns: minmax(0, 1fr) }
}

@media print {
  footer, header button { display: none }
}
