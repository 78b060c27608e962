/* The outline gives the nib a thickness, so that it leaves a hairline when it moves along its edge. */
.line, .dot { fill: currentColor; stroke: currentColor; stroke-width: 0.06; stroke-linejoin: round }

/* The path ahead shows through the reed. */
.reed { opacity: 0.85; pointer-events: none }
.shadow { fill: #3b2a1220 }
.cane { fill: #9a6430 }
.cut { fill: #e6c78c }
.shine { stroke: #ffffff38; stroke-width: 0.14; stroke-linecap: round }
.grain { fill: none; stroke: #4a2c12; stroke-width: 0.04 }
.tip { fill: var(--ink) }

.bracket { fill: none; stroke: currentColor; stroke-width: 0.04 }
.diamond { fill: currentColor }

/* The dots are laid one after another, as a teacher would count them out. */
@media (prefers-reduced-motion: no-preference) {
  .diamond { animation: laid 0.15s backwards }
}
@keyframes laid { from { fill-opacity: 0 } }
