ol { display: grid; gap: 1px; margin: 0; padding: 0; list-style: none }
li { padding: 0 10px; border-radius: 10px }
li.open { padding-block: 3px 8px; background: #0000002e }

.title { display: flex; align-items: center; justify-content: start; gap: 8px; width: 100%; padding: 4px 0; font-weight: 600 }
.title :global(svg) { color: var(--muted-foreground) }
.done .title :global(svg) { color: var(--steady) }

p { margin: 0 0 6px; font-size: 0.9rem; line-height: 1.35 }
.actions { display: flex; align-items: center; gap: 6px }
