@import "stet/look";

@palette { color: #b98cff }

:root {
  --radius: 12px;
  --font-heading: ui-rounded, "Arial Rounded MT Bold", "Trebuchet MS", system-ui, sans-serif;
  --ink: #170f2e;
  --panel: #251847;
  --skin: #392568;
  --outline: #f5a3c7;
  --quick: #5fe3ff;
  --steady: #a8f09a;
  --slow: #e49bff;
  --dropped: #ff7b7b;
  --resting: #a1475f;
}
