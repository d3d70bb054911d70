.shelf { display: flex; flex-wrap: wrap; gap: 0.4rem; }
.shelf > :global(.supply) { width: 5.45rem; }
.shelf small { color: var(--dim); }
.shelf :global(svg) { width: 1.7rem; height: 1.7rem; margin-bottom: 0.15rem; color: var(--gold); stroke-width: 1.5; }

.wedges { display: flex; flex-wrap: wrap; gap: 0.4rem; }

/* Until the first move, the larder shows where to begin. */
.beckoning { border-color: var(--gold); box-shadow: 0 0 1.1rem rgb(240 195 106 / 0.22); }
