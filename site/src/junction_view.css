.junction { cursor: pointer; outline: none }
.knob { fill: currentColor; stroke: var(--ink); stroke-width: 3; transition: fill 120ms, scale 160ms }
.resting .knob { fill: var(--resting) }
.fired .knob { fill: #fff; scale: 1.3; transition: none }
.halo { fill: transparent; stroke: transparent; stroke-width: 3 }
.junction:hover .halo { fill: #fff2 }
.pressed .halo, .junction:focus-visible .halo { stroke: #fff }
.twitch { fill: none; stroke: currentColor; stroke-width: 3; stroke-linecap: round; stroke-dasharray: 1 9 }

text { fill: var(--ink); font-weight: 800; text-anchor: middle; dominant-baseline: central }
.key { font-size: 21px }
.charge { font-size: 15px }
