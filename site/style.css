@import "stet/look";

@palette { color: #b98cff }

:root {
  --radius: 12px;
  --font-heading: ui-rounded, "Arial Rounded MT Bold", "Trebuchet MS", system-ui, sans-serif;
  --ink: #170f2e;
  --skin: #392568;
  --outline: #f5a3c7;
  --quick: #5fe3ff;
  --steady: #a8f09a;
  --slow: #e49bff;
  --resting: #a1475f;
}

main { background: radial-gradient(circle at 40% 35%, #2a1a52, var(--ink) 70%) }

.stage { display: block; width: 100%; height: 90dvh }
