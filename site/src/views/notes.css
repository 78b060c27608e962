.notes { gap: 0.8rem; font-size: 0.925rem }
ul, ol { display: grid; gap: 0.7rem; padding: 0; list-style: none }
li, li p, h2 { margin: 0 }
li b { font-size: 0.75rem; letter-spacing: 0.06em; text-transform: uppercase }

.advice li { padding-left: 0.75rem; border-left: 2px solid var(--gold) }
.advice b { color: var(--primary) }
.aside { padding-top: 0.7rem; border-top: 1px solid var(--rule); color: var(--muted-foreground); font-size: 0.85rem }

.too-quick, .as-copy { color: var(--blue) }
.as-copy { margin: 0.8rem 0 0 }

.verdict { display: flex; justify-content: space-between; align-items: center; color: var(--primary) }
.verdict span { font-size: 1.5rem }
.verdict.again { color: var(--red) }
.seal { padding: 0.3rem 0.9rem; border: 4px double; border-radius: 2rem; font-weight: normal; rotate: -5deg }
.excellent .seal { background: #f3dc9e }

.corrections { counter-reset: note }
.corrections li { position: relative; padding-left: 2rem; counter-increment: note }
.corrections b { color: var(--red) }
.corrections li::before {
  content: counter(note);
  position: absolute;
  inset: 0.1rem auto auto 0;
  width: 1.4rem;
  border: 1px solid;
  border-radius: 50%;
  color: var(--red);
  font-size: 0.8rem;
  font-weight: bold;
  line-height: 1.3rem;
  text-align: center;
}

.measurements { --row-background: var(--paper) }
.measurements :global(:is(th, td)) { height: auto; padding: 0.3rem 0.5rem }
.wrong { color: var(--red); font-weight: bold }

@media (prefers-reduced-motion: no-preference) {
  .seal { animation: stamp 0.3s ease-in }
}
@keyframes stamp { from { opacity: 0; scale: 1.6 } }
