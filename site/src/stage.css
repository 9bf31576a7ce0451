.stage { display: block; width: 100%; height: 100%; touch-action: none; user-select: none; -webkit-user-select: none; -webkit-tap-highlight-color: transparent }
.stage.draw { cursor: crosshair }
.draft { fill: none; stroke: #fff; stroke-width: 4; stroke-linecap: round; stroke-dasharray: 1 10 }

.beacon { pointer-events: none; fill: #ffe680 }
.beacon circle { fill: none; stroke: #ffe680; stroke-width: 4 }
.beacon text { fill: var(--ink); font: 800 21px var(--font-heading); text-anchor: middle }

@media (prefers-reduced-motion: no-preference) {
  .bubble { animation: bob 700ms ease-in-out infinite alternate }
}

@keyframes bob { to { translate: 0 -8px } }
