.help { width: min(36rem, 100vw - 1.5rem); max-width: none; background: var(--paper) }
h2 { outline: none; font-family: var(--font-heading); font-size: 1.5rem }
.help p { color: var(--ink) }
