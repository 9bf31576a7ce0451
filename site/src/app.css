main {
  display: grid;
  grid-template: auto minmax(0, 1fr) / minmax(0, 1fr) clamp(340px, 31vw, 460px);
  gap: 10px 20px;
  height: 100dvh;
  padding: 14px 20px;
  background: radial-gradient(circle at 35% 45%, #2d1b58, var(--ink) 70%);
}

header { grid-column: 1 / -1; display: flex; flex-wrap: wrap; align-items: center; justify-content: space-between; gap: 8px 24px }
h1 { margin: 0; color: var(--outline); font-size: 1.6rem; font-weight: 800 }

.theater { display: grid; grid-template: minmax(0, 1fr) auto / minmax(0, 1fr); gap: 8px }
aside { display: flex; flex-direction: column; gap: 12px; min-height: 0 }
.panel { flex: 1; min-height: 0; padding: 14px; overflow-y: auto; border-radius: 16px; background: var(--panel) }
