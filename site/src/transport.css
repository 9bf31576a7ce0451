.transport { display: flex; flex-wrap: wrap; align-items: center; gap: 6px }
.pause { min-width: 6.6rem }
.tempo { display: flex; flex: 1; align-items: center; gap: 8px; margin-inline-start: 6px }
.tempo input { flex: 1; width: 6rem; min-width: 4rem }
.tempo span { min-width: 4rem; font-variant-numeric: tabular-nums; white-space: nowrap }
.twitching { margin-inline-end: 10px }

@media (width < 680px), ((height < 520px) and (aspect-ratio >= 7 / 4)) {
  .transport > button:not(.icon) { flex: 1 1 26% }
  .tempo { flex-basis: 11rem }
  .twitching { order: 1 }
}
