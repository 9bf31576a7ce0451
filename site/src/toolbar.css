.toolbar { display: grid; grid-template-columns: auto 1fr auto; align-items: center; gap: 6px 14px }
.segmented [aria-pressed="true"] { background: var(--outline); color: var(--ink) }
.history { display: flex; gap: 6px }

/* There's always room for two lines, so that the picture doesn't jump when the words change. */
.advice { display: flex; align-items: center; height: 2.6rem; margin: 0; font-size: 0.9rem; line-height: 1.25 }

@media (width < 600px) {
  .toolbar { grid-template-columns: auto auto; justify-content: space-between }
  .advice { grid-area: 2 / 1 / auto / -1 }
}

/* Beside the body there may be no room for one row, and the advice can take three lines. */
@media (height < 520px) and (width >= 640px) and (aspect-ratio >= 7 / 4) {
  .toolbar { display: flex; flex-wrap: wrap; justify-content: space-between; column-gap: 6px }
  .segmented button { padding-inline: 7px }
  .advice { order: 1; width: 100%; height: 3.2rem; font-size: 0.85rem }
}
