path { stroke-linecap: round; stroke-linejoin: round }

.shadow { fill: #0007 }
.outline { fill: var(--outline); stroke: var(--outline) }
.skin { fill: var(--skin); stroke: var(--skin) }
.sole { fill: #47307e; stroke: #47307e }
.limb { fill: none }
.heart { fill: #ff6f9c33 }
