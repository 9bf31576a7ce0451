.flashes { pointer-events: none }
.ripple, .word, .collision, .fizzle, .pinch { opacity: 0 }

.ripple { fill: currentColor; fill-opacity: 0.25; stroke: currentColor; stroke-width: 4; animation: spread 420ms ease-out }
.collision { fill: #fff7c2; stroke: #ff9d3c; stroke-width: 4; stroke-linejoin: round; animation: burst 600ms ease-out }
.fizzle { stroke: var(--dropped); stroke-width: 6; stroke-linecap: round; animation: sink 520ms ease-in }
.pinch { fill: none; stroke: var(--dropped); stroke-width: 2; animation: close-in 400ms ease-out }

.word {
  fill: currentColor;
  stroke: var(--ink);
  stroke-width: 6;
  paint-order: stroke;
  font: italic 800 23px var(--font-heading);
  text-anchor: middle;
  animation: rise 520ms ease-in;
}

@keyframes spread { from { opacity: 1; scale: 0.3 } }
@keyframes close-in { from { opacity: 1; scale: 5 } }
@keyframes burst { 0% { opacity: 1; scale: 0.5 } 35% { opacity: 1; scale: 1.1 } }
@keyframes sink { from { opacity: 1 } to { translate: 0 26px } }
@keyframes rise { from { opacity: 1 } to { translate: 0 -16px } }

@media (prefers-reduced-motion: reduce) {
  .ripple, .word { display: none }
}
