.taps { --cell-width: 10px; --cell-height: 20px; --signs-height: 1.2rem; isolation: isolate; outline: none }
.scroller { container-type: scroll-state; max-height: calc(21dvh + var(--signs-height)); overflow: auto; scroll-padding-block: 2rem var(--signs-height); scrollbar-width: thin }
.sheet { position: relative; min-width: calc(var(--slots) * var(--cell-width)) }
p { margin: 4px 2px 0; font-size: 0.85rem; line-height: 1.25 }

.ruler { position: sticky; top: 0; z-index: 1; display: flex; background: var(--panel); color: var(--muted-foreground); font-size: 0.7rem; line-height: 1rem }
.ruler span { flex: 1; padding-inline-start: 2px; border-inline-start: 1px solid #fff3 }
.ruler .downbeat { border-color: #fffa; color: #fff; font-weight: 700 }

.line { display: grid; grid-template: auto var(--cell-height) / repeat(var(--slots), minmax(0, 1fr)) }
.name { position: sticky; left: 0; grid-column: 1 / -1; justify-self: start; max-width: calc(100vw - 48px); margin-bottom: -0.1rem; font-size: 0.75rem; font-weight: 600; line-height: 1.2rem; overflow-wrap: anywhere }

/* The gaps between cells are their own borders, so that no press falls through one. */
.cell { display: block; width: 100%; height: 100%; min-width: 0; min-height: 0; padding: 0; border: 1px solid transparent; border-radius: 4px; background: #ffffff12 padding-box; color: inherit; outline-color: #fff; outline-offset: -2px }
.cell.beat { background-color: #ffffff30 }
.cell[aria-pressed="true"] { background-color: currentColor }

.playing { position: absolute; inset: 0 auto 0 calc(100% * var(--slot) / var(--slots)); z-index: 1; width: calc(100% / var(--slots)); border-radius: 3px; background: #ffe68050; pointer-events: none }

/* Many browsers hide their scrollbars, so a line of signs says what's out of view. */
.signs { position: sticky; bottom: 0; left: 0; z-index: 1; display: none; align-items: end; justify-content: space-between; height: var(--signs-height); background: var(--panel); color: #ffe680; font-size: 0.8rem; font-weight: 700; line-height: 1rem; white-space: nowrap }
.rows { display: flex; gap: 4px }
.rows, .above, .below, .earlier, .later { visibility: hidden }

@container scroll-state(scrollable) { .signs { display: flex } }
@container scroll-state(scrollable: y) { .rows { visibility: visible } }
@container scroll-state(scrollable: top) { .above { visibility: visible } }
@container scroll-state(scrollable: bottom) { .below { visibility: visible } }
@container scroll-state(scrollable: left) { .earlier { visibility: visible } }
@container scroll-state(scrollable: right) { .later { visibility: visible } }

/* A browser that can't do that lights the edges instead. The first four layers scroll with the grid,
   so each covers one light when its end is in view. */
@supports not (container-type: scroll-state) {
  .scroller {
    --cover: linear-gradient(var(--panel) 0 0) no-repeat local;
    --light: #ffe680b0, transparent;
    background:
      var(--cover) 0 1rem / 100% 14px, var(--cover) bottom / 100% 14px,
      var(--cover) left / 14px 100%, var(--cover) right / 14px 100%,
      linear-gradient(to bottom, var(--light)) no-repeat 0 1rem / 100% 14px,
      linear-gradient(to top, var(--light)) no-repeat bottom / 100% 14px,
      linear-gradient(to right, var(--light)) no-repeat left / 14px 100%,
      linear-gradient(to left, var(--light)) no-repeat right / 14px 100%;
  }
}

/* A finger needs larger cells, so a long habit scrolls sideways. */
@media (any-pointer: coarse), (width < 600px) {
  .taps { --cell-width: 21px; --cell-height: 30px }
}

@media (width < 900px), (height < 520px) {
  .scroller { max-height: calc(14rem + var(--signs-height)) }
}
