.bodies { display: grid; gap: 6px; padding: 10px 12px; border-radius: 16px; background: var(--panel) }
.choices { display: flex; flex-wrap: wrap; gap: 4px }
.choices button { flex: auto; max-width: 7rem; padding-inline: 6px }
.choices [aria-pressed="true"] { background: var(--outline); color: var(--ink) }
.about { display: flex; align-items: center; gap: 4px; min-height: 2.2rem }
p { flex: 1; margin: 0 2px; font-size: 0.85rem; line-height: 1.25 }
