@import "stet/look";
@import "./screens.css";

@palette { color: #f0c36a; gray: cool }

:root {
  --ink: #10222b;
  --gold: #f0c36a;
  --dim: #a3c0c7;
  --line: rgb(160 225 230 / 0.18);
  --pearl: radial-gradient(circle at 35% 30%, white, #f1e6f2 45%, #b9c4dc);
  --font-heading: "Iowan Old Style", "Palatino Linotype", Palatino, Georgia, "Liberation Serif", serif;
  --radius: 10px;
}

/* Each number has a hue, so smooth numbers make a smooth rainbow and a bad join clashes. */
[style*="--number"] { --hue: calc(var(--number) * 360 / 14 + 25); }

.page { min-height: 100dvh; background: radial-gradient(ellipse at 50% 40%, #0e3a48, #06171f 80%); color: #e9f4f4; }

main {
  display: grid;
  grid-template: "wish stage bench" / 19.5rem minmax(0, 1fr) 19.5rem;
  align-items: start;
  gap: 1rem;
  max-width: 104rem;
  margin: 0 auto;
  padding: 0 1.25rem 0.75rem;
}

.stage { grid-area: stage; position: relative; display: grid; gap: 0.4rem; }
.bench { grid-area: bench; display: grid; gap: 0.7rem; }

/* The look's own gray would be out of place on the water. */
.controls button:not(.primary, .ghost) { border-color: var(--line); background: rgb(255 255 255 / 0.1); }
.controls button:not(.primary):hover, .page .ghost:enabled:hover { background: rgb(255 255 255 / 0.18); }

.panel { padding: 0.7rem 0.8rem 0.8rem; border: 1px solid var(--line); border-radius: 14px; background: rgb(6 23 31 / 0.55); }
.panel h2 { margin: 0 0 0.45rem; font-family: var(--font-heading); font-size: 1.1rem; font-weight: 500; }
.aside { margin: 0; font-size: 0.9rem; color: var(--dim); }

/* One tide moves every arm in the pool, so an arm that's redrawn in a new place doesn't jump. */
@property --tide { syntax: "<angle>"; inherits: true; initial-value: 0deg; }
@keyframes tide { to { --tide: 360deg; } }

@media (prefers-reduced-motion: no-preference) {
  .stage .pool { animation: tide 8s linear infinite; }
}

/* A small laptop, or a tablet on its side, keeps all three columns by making them narrower. */
@variant small-laptop {
  main { grid-template-columns: 16rem minmax(0, 1fr) 16.5rem; gap: 0.75rem; padding-inline: 0.75rem; }
}

/* It has a tighter bench, and so does a short one. */
@variant small-laptop, wide-and-short {
  .bench { gap: 0.4rem; }
  .panel { padding: 0.4rem 0.6rem 0.55rem; }
  .panel h2 { margin-bottom: 0.2rem; font-size: 1rem; }
}

/* While something is held in a wide window, the healing clock has what's left of the first screen. */
@variant wide {
  .bench:has(.reserved) { grid-template-rows: auto auto auto minmax(5.75rem, 1fr); min-height: calc(100dvh - 4.25rem); }
}

@variant wide-with-touch {
  .bench:has(.reserved) { min-height: calc(100dvh - 5rem); }
}

@variant up-to-tablet {
  main { grid-template: "wish wish" "stage bench" / minmax(0, 1fr) 19rem; }
}

/* A phone's first screen has the wish, the pool and the larder. The rest of the card lies lower. */
@variant phone {
  main {
    grid-template:
      "title portraits"
      "wanted portraits" 1fr
      "stage stage"
      "bench bench"
      "kicker kicker"
      "story story"
      "spilled spilled"
      "present present"
      "difference difference"
      "kin kin"
      "footer footer"
      / minmax(0, 1fr) auto;
    gap: 0;
    padding-inline: 0.6rem;
    overflow-x: clip; /* The pool's corners stand out a little past its sides. */
  }

  .stage { gap: 0; margin-top: 0.25rem; }
  .panel { padding: 0.5rem 0.6rem; }

  /* The tray sits beside the larder when both fit, which keeps them on one screen with the pool. */
  .bench { display: flex; flex-wrap: wrap; gap: 0.25rem; margin-bottom: 0.6rem; }
  .bench > * { flex: 1 1 100%; }
  .bench > .larder { flex: 1 1 auto; }
  .bench > .tray { flex: 9 1 8rem; }

  /* These headings are left for screen readers. */
  :is(.larder, .tray, .healing.ahead) > h2 { position: absolute; width: 1px; height: 1px; overflow: hidden; clip-path: inset(50%); }
}
