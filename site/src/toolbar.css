.toolbar { display: grid; grid-template-columns: auto 1fr auto; align-items: center; gap: 6px 14px }
.segmented [aria-pressed="true"] { background: var(--outline); color: var(--ink) }
.history { display: flex; gap: 6px }

/* There's always room for two lines, so that the picture doesn't jump when the words change. */
.advice { display: flex; align-items: center; height: 2.6rem; margin: 0; font-size: 0.9rem; line-height: 1.25 }
.advice bdi { word-break: break-all }

@media (width < 600px) {
  .toolbar { grid-template-columns: auto auto; justify-content: space-between }

  /* Here the picture's size is fixed, so a long name can have a third line. */
  .advice { grid-area: 2 / 1 / auto / -1; height: auto; min-height: 2.6rem }
}

/* Buttons for fingers would make the row, and the advice under it, wider than a narrow phone. */
@media (width < 370px) and (any-pointer: coarse) {
  .segmented :global(svg) { display: none }
}

/* Beside the body there may be no room for one row, and the advice can take three lines. */
@media (height < 520px) and (width >= 640px) and (aspect-ratio >= 7 / 4) {
  .toolbar { display: flex; flex-wrap: wrap; justify-content: space-between; column-gap: 6px }
  .segmented button { padding-inline: 7px }
  .advice { order: 1; width: 100%; height: 3.2rem; font-size: 0.85rem }
}
