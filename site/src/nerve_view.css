.quick { color: var(--quick) }
.steady { color: var(--steady) }
.slow { color: var(--slow) }

.stretch { fill: none; stroke: currentColor; stroke-width: 4; stroke-linecap: round; transition: stroke 90ms }
.stretch.resting { stroke: var(--resting); transition: none }
.arrow { fill: currentColor; stroke: var(--skin); stroke-width: 1.5; stroke-linejoin: round }
.highlight { fill: none; stroke: #fff5; stroke-width: 18; stroke-linecap: round }
