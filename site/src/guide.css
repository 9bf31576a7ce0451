.topics { margin: -8px 0 0 }
.topic { margin: 0; padding: 10px 0 0; font-size: 0.95rem }
p { margin: 0 0 8px; font-size: 0.9rem }
.keys { font-size: 0.9rem }

ul { display: grid; gap: 12px; margin: 0; padding: 0; list-style: none }
li { display: grid; grid-template-columns: 56px 1fr; align-items: center; gap: 12px; font-size: 0.9rem; line-height: 1.35 }

path { stroke-width: 4; stroke-linecap: round }
.quick { stroke: var(--quick) }
.slow { stroke: var(--slow) }
.resting { stroke: var(--resting) }
.spark { fill: #fff; stroke: #ffe680; stroke-width: 3 }
.knob { fill: #ff6f9c }
text { fill: var(--ink); font-size: 12px; font-weight: 800; text-anchor: middle }
