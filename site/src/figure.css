path { stroke-linecap: round; stroke-linejoin: round }

.shadow { fill: #0007 }
.outline { fill: var(--outline); stroke: var(--outline) }
.skin { fill: var(--skin); stroke: var(--skin) }
.sole { fill: #47307e; stroke: #47307e }
.limb { fill: none }
.heart { fill: #ff6f9c33 }

.cheek { fill: #ff6f9c55 }
.eye { fill: #fff8ee }
.pupil { fill: var(--ink) }
.mouth { fill: var(--ink); stroke: var(--outline); stroke-width: 4 }

.snare { fill: #e8506e; stroke: var(--ink); stroke-width: 2 }
.snare ellipse { fill: #fff8ee }
.rods { fill: none; stroke: #ffe9c4; stroke-width: 3 }
.cymbal { fill: #ffcf5c; stroke: var(--ink); stroke-width: 2 }

.brain { fill: #ff9ebd; stroke: #b8437a; stroke-width: 4 }
.folds { fill: none }
.shades { fill: var(--ink); stroke: none }
.glint { stroke: #fff9; stroke-width: 3 }
.noodle { fill: none; stroke: #ff9ebd; stroke-width: 8 }
.stick { stroke: #ffe9c4; stroke-width: 6 }
.fist { fill: #ff9ebd; stroke: #b8437a; stroke-width: 2 }
