.basin { position: relative; width: 100%; max-width: max(100dvh - 11rem, 22rem); margin: 0 auto; user-select: none; -webkit-tap-highlight-color: transparent; }
.pool { display: block; width: 100%; overflow: visible; }
.surface.aiming { touch-action: manipulation; }
.aiming :is(.water, .ripple, .middle, .seam) { cursor: pointer; }

.corner { position: absolute; aspect-ratio: 1; min-height: 0; padding: 0; translate: -50% -50%; border: 0; border-radius: 50%; background: none; cursor: pointer; touch-action: manipulation; }

@media (hover: hover) {
  .corner:hover { box-shadow: 0 0 0 2px var(--gold); }
}

.water { stroke: rgb(160 225 230 / 0.2); stroke-width: 1.5; }

.ripple {
  fill: none;
  stroke: #a0e1e6;
  opacity: 0;
  animation: spread 12s ease-out calc(var(--order) * -4s) infinite;
}

.seam > path { stroke: white; stroke-width: 5; stroke-linecap: round; filter: drop-shadow(0 0 3px #06171f); }
.pool:has(.seam) :global(.middle .arm) { opacity: 0.45; }

/* A newborn comes forward while it closes and grows, and its button with it. It's out of the way at once if something is picked up. */
.basin:not(:has(.aiming)) :is(.cradle, .corner) { transition: scale 0.35s, translate 0.35s; }
.newborn { --bearing: calc(var(--order) * 90deg - 45deg); scale: 1.8; }
.cradle.newborn { translate: calc(sin(var(--bearing)) * -454px) calc(cos(var(--bearing)) * 454px); }
.corner.newborn { translate: calc(sin(var(--bearing)) * -60% - 50%) calc(cos(var(--bearing)) * 60% - 50%); }
.shade { fill: #0a2833; opacity: 0; transition: opacity 0.35s; }
.newborn .shade { opacity: 0.85; }

.paddling { animation: hatch 0.3s ease-out, paddle 5s ease-in-out calc(var(--order) * -1.7s) infinite alternate; }

.halo { fill: rgb(240 195 106 / 0.1); stroke: var(--gold); stroke-width: 4; }
.bubble { fill: oklch(0.88 0.12 var(--hue)); opacity: 0; animation: burst 2.2s ease-out calc(var(--order) * 45ms) 2; }

@keyframes burst { from { translate: 0 -70px; opacity: 1; } 70% { opacity: 0.9; } to { translate: 0 -390px; opacity: 0; } }
@keyframes hatch { from { scale: 0; rotate: -120deg; } }
@keyframes paddle { from { transform: translateY(-14px) rotate(-7deg); } to { transform: translateY(14px) rotate(7deg); } }

@keyframes spread {
  from { transform: scale(0.3); opacity: 0.35; }
  to { transform: none; opacity: 0; }
}

@media (prefers-reduced-motion: reduce) {
  .ripple, .paddling, .bubble { animation: none; }
}

/* A touch screen's larger buttons would push the warning about the eldest off a laptop's screen. */
@media (min-width: 1121px) and (pointer: coarse) {
  .basin { max-width: max(100dvh - 12.5rem, 22rem); }
}

/* The pool leaves room for the wish above it, and for the buttons and the joins below. */
@media (max-width: 720px) {
  .basin { max-width: max(100svh - 22.25rem, 15rem); }
}
