.model h2 { display: flex; justify-content: space-between; align-items: baseline; font-size: 1.5rem }
h2 span { color: var(--primary); font-weight: normal }
h2 .hidden { visibility: hidden }

.shown-form { display: grid; margin: 0; padding: 0 }
.plate { margin: 0; width: 100%; aspect-ratio: 1.1; border-radius: 6px; background: var(--paper-shade); color: var(--ink) }
.covered { display: grid; place-content: center; justify-items: center; gap: 0.5rem; padding: 1rem; color: var(--muted-foreground); text-align: center }
.paper { fill: var(--paper-shade) }
.baseline { stroke: var(--guide); stroke-width: 0.03 }
.measure { color: #b98a2e }

@media (width < 44rem) {
  .model { grid-template: auto 1fr / minmax(0, 1fr) 10.5rem; gap: 0.25rem 0.5rem; padding: 0.5rem }
  .model h2 { padding-inline: 0.25rem; font-size: 1.3rem }
  .shown-form { grid-area: 1 / 2 / 3 }
  .plate { height: 8.5rem; aspect-ratio: auto }
}
