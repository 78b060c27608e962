/* paper.stet relies on the sheet being from one to two and a half times as wide as it's high. */
#sheet {
  display: block;
  width: 100%;
  height: min(100cqw, clamp(26rem, 100dvh - 15.2rem, 44rem));
  background: radial-gradient(ellipse at 50% 45%, #fdf8ea 55%, #f2e5c6);
  cursor: crosshair;
  touch-action: none;
  user-select: none;
}

.paper { fill: var(--drawn-paper); pointer-events: none }
.baseline { stroke: var(--guide); stroke-width: 14 }
.set-aside { opacity: 0.15 }
.ink { color: var(--ink) }
.hurried { fill: none; stroke: var(--blue); stroke-width: 1.2; stroke-linecap: round; stroke-linejoin: round; opacity: 0.35 }
