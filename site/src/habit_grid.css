.taps { --cell-width: 10px; --cell-height: 20px; isolation: isolate; outline: none }
.scroller { max-height: 21dvh; overflow: auto; scroll-padding-top: 2rem; scrollbar-width: thin }
.sheet { position: relative; min-width: calc(var(--slots) * var(--cell-width)) }
p { margin: 4px 2px 0; font-size: 0.85rem; line-height: 1.25 }

.ruler { position: sticky; top: 0; z-index: 1; display: flex; background: var(--panel); color: var(--muted-foreground); font-size: 0.7rem; line-height: 1rem }
.ruler span { flex: 1; padding-inline-start: 2px; border-inline-start: 1px solid #fff3 }
.ruler .downbeat { border-color: #fffa; color: #fff; font-weight: 700 }

.line { display: grid; grid-template: 1.1rem var(--cell-height) / repeat(var(--slots), minmax(0, 1fr)) }
.name { position: sticky; left: 0; grid-column: 1 / -1; justify-self: start; font-size: 0.75rem; font-weight: 600; line-height: 1.2rem; white-space: nowrap }

/* The gaps between cells are their own borders, so that no press falls through one. */
.cell { display: block; width: 100%; height: 100%; min-width: 0; min-height: 0; padding: 0; border: 1px solid transparent; border-radius: 4px; background: #ffffff12 padding-box; color: inherit; outline-color: #fff; outline-offset: -2px }
.cell.beat { background-color: #ffffff30 }
.cell[aria-pressed="true"] { background-color: currentColor }

.playing { position: absolute; inset: 0 auto 0 calc(100% * var(--slot) / var(--slots)); z-index: 1; width: calc(100% / var(--slots)); border-radius: 3px; background: #ffe68050; pointer-events: none }

/* A finger needs larger cells, so a long habit scrolls sideways. */
@media (any-pointer: coarse), (width < 600px) {
  .taps { --cell-width: 21px; --cell-height: 30px }
}

@media (width < 900px), (height < 520px) {
  .scroller { max-height: 14rem }
}
