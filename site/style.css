@import "stet/look";

@palette { color: #f0c36a; gray: cool }

:root {
  --deep: #06171f;
  --ink: #10222b;
  --font-heading: "Iowan Old Style", "Palatino Linotype", Palatino, Georgia, "Liberation Serif", serif;
  --radius: 10px;
}

body { background: radial-gradient(ellipse at 50% 35%, #0e3a48, var(--deep) 75%) fixed; }

/* Each number has a hue, so smooth numbers make a smooth rainbow and a bad join clashes. */
[style*="--number"] { --hue: calc(var(--number) * 360 / 14 + 25); }
