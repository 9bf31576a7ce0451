.habit { display: grid; grid-template-columns: minmax(0, 1fr); gap: 6px; padding: 10px 12px; border-radius: 16px; background: var(--panel) }
.switches { display: flex; align-items: center; gap: 6px }
.mode { flex: 1; color: var(--muted-foreground); font-size: 0.85rem; line-height: 1.1; text-align: end }

.record :global(svg) { color: var(--dropped) }
.waiting .record { background: #ffe680; color: var(--ink) }
.recording .record { background: var(--dropped); color: var(--ink) }
.record[aria-pressed="true"] :global(svg) { color: inherit }
.recording .record :global(svg) { fill: currentColor }
.repeat[aria-pressed="true"] { background: var(--steady); color: var(--ink) }

.length { display: flex; align-items: center; gap: 8px; font-size: 0.85rem }
h2 { flex: 1; margin: 0 2px; font-size: 1.05rem }
.segmented button { min-width: 2rem }
.segmented [aria-pressed="true"] { background: var(--outline); color: var(--ink) }

/* Beside the body on a small phone, there's room only for the buttons, so the words are just spoken. */
@media (height < 520px) and (640px <= width < 740px) and (aspect-ratio >= 7 / 4) {
  .switches button { flex: 1 }
  .mode { position: absolute; width: 1px; height: 1px; overflow: hidden; clip-path: inset(50%) }
}
