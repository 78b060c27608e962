.ruling { stroke: var(--guide); stroke-width: 0.02; opacity: 0.25 }
.scale { color: #cfdbc8 }
.scale-label { fill: var(--guide); font-size: 12px; text-anchor: middle }
.pale { color: #dfcda2 }
.path, .arrow { fill: none; stroke: var(--green); stroke-width: 0.06; stroke-linecap: round; stroke-linejoin: round }
.path { stroke-dasharray: 0 0.2; opacity: 0.6 }
.start circle { fill: var(--green) }
.start text { fill: white; font-size: 13px; font-weight: bold; text-anchor: middle }
.demonstration { color: var(--green) }
