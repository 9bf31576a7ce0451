.inspector { display: flex; flex-direction: column; gap: 10px; outline: none }
h2, li, .complaint { overflow-wrap: anywhere }
header { display: flex; align-items: center; gap: 6px }
header button { flex: none }
h2 { flex: 1; margin: 0; font-size: 1.05rem }
p { margin: 6px 0 0; font-size: 0.9rem }

.naming { position: relative }
.naming label { display: grid; grid-template-columns: auto minmax(0, 1fr); align-items: center; gap: 8px }
.naming label > * { grid-column: auto }
.naming input { width: 100%; min-width: 0 }

/* On an upright phone, the body stays in view, and the browser mustn't scroll the field under it. */
@media (width < 600px) and (height >= 640px) {
  .naming input { scroll-margin-top: calc(80vw + 10rem) }
}

/* It lies over the heading, so that nothing moves under a press that takes it away. */
.complaint { position: absolute; inset: auto 0 calc(100% + 6px); z-index: 2; margin: 0; padding: 4px 10px; border-radius: 12px; background: #ffe680; color: var(--ink); line-height: 1.25; pointer-events: none }

.voices { display: grid; grid-template-columns: repeat(4, 1fr); gap: 5px }
.voices [aria-pressed="true"] { background: currentColor }
.voices [aria-pressed="true"] span { color: var(--ink) }

.slider { display: grid; grid-template-columns: 4.6rem minmax(0, 1fr) 6.4rem; align-items: center; gap: 8px }
.slider > * { grid-column: auto }
.slider input { width: 100%; min-width: 0; height: 1.6rem; min-height: 0 }
output { color: var(--muted-foreground); font-size: 0.9rem; text-align: end }

ul { display: grid; gap: 4px; margin: 0; padding: 8px 0 0; border-top: 1px solid #fff2; list-style: none; font-size: 0.9rem }
