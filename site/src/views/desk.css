.desk { overflow: hidden; border-radius: 10px; background: var(--paper); box-shadow: 0 8px 30px #0006 }
footer { display: flex; gap: 0.25rem; padding: 0.6rem 0.75rem; border-top: 1px solid var(--rule) }
