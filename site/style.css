@import "stet/look";

@palette { color: #1d5c55; gray: warm }

/* The page is paper on a dark desk, whether the device is in light or dark mode. */
:root {
  --desk: #14302e;
  --paper: #fbf5e5;
  --paper-shade: #f1e6cb;
  --rule: #e2d3ae;
  --ink: #211a14;
  --green: #1d5c55;
  --red: #c22a1c;
  --blue: #1f5fae;
  --guide: #5f948d;
  --gold: #e0b659;
  --font-heading: "Iowan Old Style", Palatino, Georgia, serif;
}

/* Chromium can be set to darken every page. "only" declines that, but on a device that's in light
   mode it goes ahead, and that's the one time that light-dark() gives its second color. It then
   darkens every background, and none of a large picture's shapes. So the sheet and the model's card
   draw their paper as a shape, and smaller pictures turn their ink pale. */
:root, .studio { color-scheme: only light }
:root { --drawn-paper: light-dark(transparent, #fdf8ea); --small-ink: light-dark(var(--ink), white) }

body { min-height: 100dvh; background: radial-gradient(ellipse at 50% 0, #22504b, var(--desk) 70%) no-repeat var(--desk) }
:lang(ar) { font-family: Amiri, "Noto Naskh Arabic", "Geeza Pro", "Traditional Arabic", serif }

.studio { display: grid; gap: 0.8rem; max-width: 96rem; margin: auto; padding: 0.8rem 1.25rem; background: none }
.studio > * { min-width: 0 }

.masthead { display: flex; align-items: center; gap: 0.5rem; color: var(--paper) }
.masthead h1 { margin: 0 auto 0 0; font-size: 1.7rem; white-space: nowrap }
.masthead h1 span { margin-left: 0.5rem; color: var(--gold); font-size: 1.2rem; font-weight: normal }
.masthead button { border-color: #ffffff30; background: #ffffff12; color: inherit }
.masthead button:hover { background: #ffffff2a }
.masthead button:focus-visible { outline-color: var(--gold) }
.tally, .joined-tally { margin: 0 0.5rem; font-size: 0.875rem; opacity: 0.85; white-space: nowrap }

main { display: grid; grid-template-columns: 18rem minmax(0, 1fr) 19.5rem; gap: 1rem; align-items: start }
.lesson-side { display: grid; gap: 0.8rem }

.panel { display: grid; gap: 0.55rem; padding: 0.85rem 1rem; border-radius: 10px; background: var(--paper) }
.panel > * { min-width: 0; margin: 0 }
.panel h2 { font-family: var(--font-heading); font-size: 1.2rem }

@media (width < 70rem) {
  main { grid-template: "sheet model" auto "sheet notes" 1fr "pen notes" auto / minmax(0, 1fr) 17rem }
  .lesson-side { display: contents }
  .model { grid-area: model }
  .desk { grid-area: sheet }
  .notes { grid-area: notes }
  .pen-case { grid-area: pen }
}

@media (width < 56rem) {
  .masthead h1 span { display: none }
}

@media (width < 44rem) {
  .studio { gap: 0.6rem; padding: 0.6rem }
  .tally, .joined-tally { display: none }
  main { grid-template: "model" "sheet" "notes" "pen" / minmax(0, 1fr); gap: 0.6rem }
}
