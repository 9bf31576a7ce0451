path { stroke-linecap: round; stroke-linejoin: round }

.cheek { fill: #ff6f9c55 }
.ouch .cheek { fill: #ff6f9ccc }
.eye { fill: #fff8ee }
.pupil { fill: var(--ink); transition: translate 120ms }
.mouth { fill: var(--ink); stroke: var(--outline); stroke-width: 4 }
.line { fill: none; stroke: #fff8ee; stroke-width: 6 }
.spiral { fill: none; stroke: var(--ink); stroke-width: 3.5 }

.shell { fill: #e8506e }
.head { fill: #fff8ee }
.rods { fill: none; stroke: #ffe9c4; stroke-width: 3 }
.brass { fill: #ffcf5c; transform-origin: 674px 84px }

.brain { fill: #ff9ebd; stroke: #b8437a; stroke-width: 4 }
.folds { fill: none }
.shades { fill: var(--ink); stroke: none }
.glint { stroke: #fff9; stroke-width: 3 }
.arm { transform-origin: 418px 78px }
.noodle { fill: none; stroke: #ff9ebd; stroke-width: 8 }
.stick { stroke: #ffe9c4; stroke-width: 6 }
.fist { fill: #ff9ebd; stroke: #b8437a; stroke-width: 2 }

@media (prefers-reduced-motion: no-preference) {
  .blinking { animation: blink 5s infinite }
  .spiral { animation: spin 1.2s linear infinite }
  .hit .arm { animation: swing 220ms ease-out }
  .hit .drum { animation: bounce 160ms ease-out }
  .hit .brass { animation: wobble 300ms ease-out }
}

@keyframes blink { 0%, 94%, 100% { scale: 1 1 } 97% { scale: 1 0.1 } }
@keyframes spin { to { rotate: 1turn } }
@keyframes swing { 0%, 20% { rotate: -32deg } }
@keyframes bounce { from { translate: 0 5px } }
@keyframes wobble { 0% { rotate: 12deg } 50% { rotate: -6deg } }
