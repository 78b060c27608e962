.forms { display: grid; grid-template-columns: repeat(4, minmax(0, 1fr)); gap: 2px; overflow: visible; border: 0; box-shadow: none }
.forms :global([role="tab"]) { display: block; height: auto; min-width: 0; padding: 0; border: 0; border-radius: 6px; background: var(--paper-shade); color: var(--small-ink); box-shadow: none }
.forms :global([role="tab"][aria-selected="true"]) { background: var(--primary); color: var(--paper) }
.form { display: grid; justify-items: center; gap: 2px; padding: 2px 0 7px; font-size: 0.75rem; line-height: 1.2 }
.form :global(svg) { max-width: 3rem }

@media (width < 44rem) {
  .form { font-size: 0.7rem }
}
