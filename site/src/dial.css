.healing { display: grid; gap: 0.4rem; }
.healing h2 { margin: 0; }

.join { display: grid; grid-template-columns: 8.2rem 1fr; align-items: center; gap: 0.7rem; }
.join h3 { margin: 0; font-size: 1rem; }
.join p { margin: 0.15rem 0 0; font-size: 0.88rem; line-height: 1.35; }
.reason { color: var(--dim); }
.outcome { color: var(--gold); font-weight: 600; }

.dial { width: 100%; }
.longer { fill: none; stroke: var(--dim); stroke-width: 2; stroke-dasharray: 2 6; opacity: 0.7; }
.shorter { fill: none; stroke: var(--gold); stroke-width: 5; stroke-linecap: round; }
.arrowhead { fill: var(--gold); }
.touching { --bead-fill: white; --bead-edge: white; }
.idle { --bead-fill: transparent; --bead-edge: transparent; --bead-ink: #7f9ea6; }
