main {
  display: grid;
  grid-template: auto minmax(0, 1fr) / minmax(0, 1fr) clamp(356px, 31vw, 460px);
  gap: 10px 20px;
  height: 100dvh;
  padding: 14px 20px;
  background: radial-gradient(circle at 35% 45%, #2d1b58, var(--ink) 70%);
}

header { grid-column: 1 / -1; display: flex; flex-wrap: wrap; align-items: center; justify-content: space-between; gap: 8px 24px }
hgroup { display: flex; flex-flow: row wrap; align-items: baseline; gap: 0 14px }
hgroup p { margin: 0; color: var(--muted-foreground) }
h1 { margin: 0; color: var(--outline); font-size: 1.6rem; font-weight: 800 }

.theater { display: grid; grid-template: minmax(0, 1fr) auto / minmax(0, 1fr); gap: 8px }
aside { display: flex; flex-direction: column; gap: 12px; min-height: 0; overflow-y: auto; scrollbar-width: thin }
.panel { position: relative; flex: 1; padding: 14px; border-radius: 16px; background: var(--panel) }

/* There's no room for the habit, the chart and Tune's settings at once, so the chart makes way. */
aside.tuning > :global(.score) { order: 1 }

/* It lies on the floor under the body, so the picture doesn't jump, and taps go through it. */
.picture { position: relative }
.silence { position: absolute; inset: auto 0 -4px; display: flex; justify-content: center; pointer-events: none }
.silence p { margin: 0; padding: 2px 10px; border-radius: 12px; background: #ffe680; color: var(--ink); font-size: clamp(0.75rem, 1.2vw, 1rem); line-height: 1.3; text-align: center }

/* The header keeps to one row, so that the picture doesn't jump when a switch is added to it. */
@media (900px <= width < 1400px) {
  hgroup p { display: none }
}

@media (900px <= width < 1080px) {
  h1 { font-size: 1.1rem }
}

/* On a small screen the page scrolls, and the body comes before the transport. */
@media (width < 900px), (height < 520px) {
  main { display: flex; flex-direction: column; height: auto; min-height: 100dvh; padding: 12px }
  header { display: contents }
  hgroup { order: -2 }
  h1 { font-size: 1.35rem }
  .theater { order: -1; grid-template-rows: min(80vw, 80dvh) auto }
  aside { overflow: visible }
  aside > :global(.habit) { order: -1 }
}

/* On an upright phone, the body stays in view while the lessons and the settings scroll under it. */
@media (width < 600px) and (height >= 640px) {
  .theater { position: sticky; top: 0; z-index: 1; margin-inline: -12px; padding-inline: 12px; background: var(--ink) }
  main { background: var(--ink) }
  aside > :global(.score) { order: 1 }
}

/* On a phone that's on its side, the body fills the height, and its controls stand beside it. */
@media (height < 520px) and (width >= 640px) and (aspect-ratio >= 7 / 4) {
  main { position: relative; display: grid; grid-template: auto 1fr 2.75rem auto auto / minmax(100dvh, 1fr) minmax(0, 360px); gap: 6px 12px }
  .theater { display: contents }
  .picture { grid-area: 1 / 1 / 5; height: calc(100dvh - 24px) }
  h1 { font-size: 1.1rem }
  hgroup p { display: none }
  .theater > :global(.toolbar) { grid-area: 2 / 2; align-self: center }

  /* Record and Repeat leave their panel for a row that's kept free for them. */
  aside :global(.switches) { position: absolute; inset: 0; grid-area: 3 / 2 / 4 / 3 }
  header > :global(.transport) { grid-area: 4 / 2 }
  aside { grid-area: 5 / 1 / auto / -1; margin-top: 6px }
}
