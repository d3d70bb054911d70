.beads { display: inline-flex; flex-wrap: wrap; align-items: end; gap: 2px; }

/* A number that bears an arm stands taller than one that doesn't. */
.bead {
  display: grid;
  place-items: center;
  width: 1.6rem;
  height: 2.1rem;
  border-radius: 0.8rem 0.8rem 0.3rem 0.3rem;
  background: oklch(0.78 0.135 var(--hue));
  color: var(--ink);
  font-size: 0.9rem;
  font-weight: 700;
}

.bead.web { height: 1.5rem; border-radius: 0.3rem; background: oklch(0.86 0.085 var(--hue)); }

.round-bead circle { fill: var(--bead-fill, oklch(0.8 0.125 var(--hue))); stroke: var(--bead-edge, #06171f); stroke-width: 2; }
.round-bead text { fill: var(--bead-ink, var(--ink)); font-weight: 700; text-anchor: middle; dominant-baseline: central; }
