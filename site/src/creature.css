.flesh { fill: oklch(0.78 0.135 var(--hue)); stroke: oklch(0.78 0.135 var(--hue)); stroke-width: 0.8; }
.flesh.web { fill: oklch(0.86 0.085 var(--hue)); stroke: oklch(0.86 0.085 var(--hue)); }
.numeral { fill: var(--ink); font-weight: 700; text-anchor: middle; dominant-baseline: central; }

/* A skew leaves the arm's base where it is, so the arm sways with the tide without coming loose. */
.arm { transform: skewX(calc(sin(var(--tide) + var(--number) * 77deg) * 3.5deg)); }
.skin { fill: oklch(0.78 0.135 var(--hue)); }
.ridge { fill: oklch(0.86 0.1 var(--hue)); }
.spots { fill: oklch(0.98 0.03 var(--hue)); }
.freckles { fill: oklch(0.6 0.14 var(--hue)); }

/* A mirrored arm shows its dark underside, and a straight one is bare. */
.mirrored .ridge { fill: oklch(0.36 0.1 var(--hue)); }
.mirrored .spots { fill: none; stroke: oklch(0.92 0.09 var(--hue)); stroke-width: 1.8; }
.straight .ridge { fill: oklch(0.98 0.03 var(--hue)); }
.straight .spots { fill: oklch(0.5 0.16 var(--hue)); }

/* While a meal is aimed, the wedge that it would loosen stands out from the rest. */
.slice { transition: opacity 0.15s, translate 0.15s; }
.creature:has(.loose) .slice:not(.loose) { opacity: 0.62; }
.loose { translate: 0 -12px; }

.head { fill: #fff6e4; stroke: rgb(255 255 255 / 0.35); stroke-width: 10; }
.eye { animation: blink 6s infinite; }
.pupil { fill: var(--ink); }
.glint { fill: white; }
.mouth { fill: none; stroke: var(--ink); stroke-width: 3; stroke-linecap: round; }
.monocle { fill: none; stroke: #c08a1e; stroke-width: 2.4; stroke-linecap: round; }
.bow { fill: #1d3557; stroke: #fff6e4; stroke-width: 1.2; stroke-linejoin: round; }

@keyframes blink { 0%, 94%, 100% { transform: none; } 97% { transform: scaleY(0.1); } }

.crowded .numeral { font-size: var(--large-size); translate: 0 var(--large-inset); }

@variant phone {
  .numeral { font-size: var(--large-size); translate: 0 var(--large-inset); }
}

@media (prefers-reduced-motion: reduce) {
  .eye { animation: none; }
}
