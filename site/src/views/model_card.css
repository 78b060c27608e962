.model h2 { display: flex; justify-content: space-between; align-items: baseline; font-size: 1.5rem }
h2 span { color: var(--primary); font-weight: normal }

.plate { width: 100%; aspect-ratio: 1.1; border-radius: 6px; background: var(--paper-shade); color: var(--ink) }
.covered { display: grid; place-content: center; justify-items: center; gap: 0.5rem; padding: 1rem; color: var(--muted-foreground); text-align: center }
.baseline { stroke: var(--guide); stroke-width: 0.03 }
.measure { color: #b98a2e }

@media (width < 44rem) {
  .model { grid-template-columns: 1fr 12rem; padding: 0.5rem 0.5rem 0.5rem 1rem }
  .model h2 { flex-direction: column; justify-content: center }
  .plate { height: 8.5rem; aspect-ratio: auto }
}
