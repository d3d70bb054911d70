.shelf { display: grid; grid-template-columns: repeat(auto-fill, minmax(4.6rem, 1fr)); gap: 0.4rem; }
.shelf small { color: var(--dim); }
.shelf :global(svg) { width: 1.7rem; height: 1.7rem; margin-bottom: 0.15rem; color: var(--gold); stroke-width: 1.5; }

.wedges { display: flex; flex-wrap: wrap; gap: 0.4rem; }
