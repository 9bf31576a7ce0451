.pulses { pointer-events: none }
.trail { fill: none; stroke: #ffe680; stroke-width: 7; stroke-linecap: round }
