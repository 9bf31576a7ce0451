@import "stet/look";

@palette { color: #b98cff }

:root {
  --radius: 12px;
  --font-heading: ui-rounded, "Arial Rounded MT Bold", "Trebuchet MS", system-ui, sans-serif;
  --ink: #170f2e;
  --panel: #251847;
  --skin: #392568;
  --outline: #f5a3c7;
  --quick: #5fe3ff;
  --steady: #a8f09a;
  --slow: #e49bff;
  --dropped: #ff7b7b;
  --resting: #a1475f;
}

/* The page is always dark, and the look's grays are tinted to match it. */
:root, .dark {
  --background: var(--ink);
  --popover: #2c1d54;
  --muted: #30215a;
  --secondary: #3a2969;
  --accent: #4a3682;
  --muted-foreground: #c4b9e0;
}
