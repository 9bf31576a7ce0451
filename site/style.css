@import "stet/look";

@palette { color: #b98cff }

:root {
  --radius: 12px;
  --font-heading: ui-rounded, "Arial Rounded MT Bold", "Trebuchet MS", system-ui, sans-serif;
  --ink: #170f2e;
  --skin: #392568;
  --outline: #f5a3c7;
  --quick: #5fe3ff;
  --steady: #a8f09a;
  --slow: #e49bff;
  --dropped: #ff7b7b;
  --resting: #a1475f;
}

main { background: radial-gradient(circle at 40% 35%, #2a1a52, var(--ink) 70%) }

main { display: grid; grid-template-rows: auto minmax(0, 1fr); height: 100dvh; padding: 12px 16px }
header { display: flex; flex-wrap: wrap; align-items: center; justify-content: space-between; gap: 8px 24px }
