@import "stet/look";

@palette { color: #b98cff }

:root {
  --radius: 12px;
  --font-heading: ui-rounded, "Arial Rounded MT Bold", "Trebuchet MS", system-ui, sans-serif;
  --ink: #170f2e;
  --panel: #251847;
  --skin: #392568;
  --outline: #f5a3c7;
  --quick: #5fe3ff;
  --steady: #a8f09a;
  --slow: #e49bff;
  --dropped: #ff7b7b;
  --resting: #a1475f;
}

/* The page is always dark, and the look's dark grays are tinted to match it. */
:root, .dark {
  color-scheme: dark;
  --background: light-dark(white, #170f2e);
  --popover: light-dark(white, #2c1d54);
  --muted: light-dark(white, #30215a);
  --secondary: light-dark(white, #35255f);
  --accent: light-dark(white, #2b1a5c);
  --input: light-dark(black, #9485bd);
  --muted-foreground: light-dark(black, #c4b9e0);
}

/* A toast may have a junction's name in it, which can be wider than a phone. */
.toast { overflow-wrap: anywhere }
