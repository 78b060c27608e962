nav { display: grid; grid-template-columns: repeat(28, minmax(0, 1fr)); gap: 3px }

button { display: grid; justify-items: center; gap: 0; padding: 2px 1px 5px; border-radius: 6px; background: #ffffff12; color: var(--paper); transition: background 0.15s }
button:hover { background: #ffffff2a }
button:focus-visible { outline: 2px solid var(--gold); outline-offset: 1px }
button[aria-pressed="true"] { background: var(--paper); color: var(--small-ink) }
/* A few joined forms are wider than the usual frame, and mustn't change the row's height. */
.letter { width: 100%; height: auto; aspect-ratio: 900 / 1080 }
.covered { visibility: hidden }

.pips { display: flex; gap: 4px; font-size: 0.75rem }
.pip { display: inline-block; width: 0.5em; height: 0.5em; border: 1px solid; rotate: 45deg }
.pip.again { opacity: 0.35 }
.pip.accepted { border-color: #4fae98; background: #4fae98 }
.pip.excellent { border-color: #d49e26; background: #d49e26 }

@media (width < 56rem) {
  nav { grid-template-columns: repeat(14, minmax(0, 1fr)); gap: 2px }
  .letter { max-height: 2.5rem }
  .pips { gap: 2px; font-size: 0.6rem }
}
