svg { width: 100%; max-height: 5rem; border-radius: 6px; background: var(--paper-shade) }
path { fill: var(--small-ink); stroke: var(--small-ink); stroke-width: 0.06; stroke-linejoin: round }

.setting { display: grid; grid-template-columns: auto 1fr 3.4rem; gap: 0.35rem 0.6rem; align-items: center; font-size: 0.875rem }
.setting input { width: 100%; min-width: 0 }
.setting span { text-align: right; white-space: nowrap }
