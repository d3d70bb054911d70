.pool { display: block; width: 100%; overflow: visible; user-select: none; -webkit-tap-highlight-color: transparent; }
.pool.aiming { cursor: pointer; touch-action: manipulation; }

.water { stroke: rgb(160 225 230 / 0.2); stroke-width: 1.5; }

.ripple {
  fill: none;
  stroke: #a0e1e6;
  opacity: 0;
  animation: spread 12s ease-out calc(var(--order) * -4s) infinite;
}

@keyframes spread {
  from { transform: scale(0.3); opacity: 0.35; }
  to { transform: none; opacity: 0; }
}

@media (prefers-reduced-motion: reduce) {
  .ripple { animation: none; }
}
