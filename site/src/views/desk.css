.desk { overflow: hidden; border-radius: 10px; background: var(--paper); box-shadow: 0 8px 30px #0006 }
header { display: flex; justify-content: space-between; align-items: center; padding: 0.2rem 0.5rem 0 1rem; border-bottom: 1px solid var(--rule) }
header :global([role="tablist"]) { border: 0; box-shadow: none }

.page { position: relative; margin: 0; padding: 0 }
.instruction { position: absolute; inset: 0.6rem 1rem auto; margin: 0; color: var(--muted-foreground); font-size: 0.875rem; pointer-events: none }
.end { margin-left: auto }
footer { display: flex; flex-wrap: wrap; justify-content: end; gap: 0.4rem; padding: 0.6rem 0.75rem; border-top: 1px solid var(--rule) }
