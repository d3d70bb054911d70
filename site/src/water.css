.pool { display: block; width: 100%; overflow: visible; }
:global(.aiming) :is(.water, .ripple, .middle, .seam) { cursor: pointer; }

.water { stroke: rgb(160 225 230 / 0.2); stroke-width: 1.5; }

.ripple {
  fill: none;
  stroke: #a0e1e6;
  opacity: 0;
  animation: spread 12s ease-out calc(var(--order) * -4s) infinite;
}

.seam > path { stroke: white; stroke-width: 5; stroke-linecap: round; filter: drop-shadow(0 0 3px #06171f); }
.pool:has(.seam) :global(.middle .arm) { opacity: 0.45; }

/* This hides what a newborn has come forward over. */
.waiting .shade { fill: #0a2833; opacity: 0; transition: opacity 0.35s; }
.waiting .newborn .shade { opacity: 0.85; }

.corners .paddling { animation: hatch 0.3s ease-out, paddle 5s ease-in-out calc(var(--order) * -1.7s) infinite alternate; }

.halo { fill: rgb(240 195 106 / 0.1); stroke: var(--gold); stroke-width: 4; }
.bubble { fill: oklch(0.88 0.12 var(--hue)); opacity: 0; animation: burst 2.2s ease-out calc(var(--order) * 45ms) 2; }

@keyframes burst { from { translate: 0 -70px; opacity: 1; } 70% { opacity: 0.9; } to { translate: 0 -390px; opacity: 0; } }
@keyframes hatch { from { scale: 0; rotate: -120deg; } }
@keyframes paddle { from { transform: translateY(-14px) rotate(-7deg); } to { transform: translateY(14px) rotate(7deg); } }

@keyframes spread {
  from { transform: scale(0.3); opacity: 0.35; }
  to { transform: none; opacity: 0; }
}

@media (prefers-reduced-motion: reduce) {
  .ripple, .corners .paddling, .bubble { animation: none; }
}
