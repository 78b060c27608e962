.confirmed { color: #3f8f7d }
.red, .red-model { color: #dd3524 }
.red-model, .pen-line, .outline, .ring { fill: none; stroke: currentColor; stroke-width: 0.06; stroke-linecap: round; stroke-linejoin: round }
.red-model { stroke-dasharray: 0.16 0.16; opacity: 0.8 }
.pen-line { stroke-width: 0.1 }
.ring { stroke-width: 0.04 }
.spot { fill: currentColor }
.label circle { fill: var(--paper); stroke: var(--red) }
.label text { fill: var(--red); font-size: 13px; font-weight: bold; text-anchor: middle }
