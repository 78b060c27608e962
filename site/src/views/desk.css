.desk { container-type: inline-size; overflow: hidden; border-radius: 10px; background: var(--paper); box-shadow: 0 8px 30px #0006 }
header { display: flex; justify-content: space-between; align-items: center; padding: 0.2rem 0.5rem 0 1rem; border-bottom: 1px solid var(--rule) }
header :global(.pip) { margin-left: 2px }
header :global([role="tablist"]) { border: 0; box-shadow: none }

.page { position: relative; margin: 0; padding: 0 }
.instruction { position: absolute; inset: 0.6rem 1rem auto; width: fit-content; margin: 0 -0.4rem; padding: 0 0.4rem; border-radius: 6px; background: var(--drawn-paper); color: var(--muted-foreground); font-size: 0.875rem; pointer-events: none }
/* It's beside the buttons, since a phone on its side can't show those and the sheet's top at once. */
.instruction.notice { inset: auto 1rem 0.6rem; color: var(--blue); font-weight: bold }
.end { margin-left: auto }
footer { display: flex; flex-wrap: wrap; justify-content: end; gap: 0.4rem; padding: 0.6rem 0.75rem; border-top: 1px solid var(--rule) }

@media (width < 56rem) {
  footer { gap: 0.25rem; padding-inline: 0.4rem }
  header { padding-left: 0.6rem }
  header :global([role="tablist"]) { gap: 0.6rem }
  header :global([role="tab"]) { gap: 0.3rem }
}
