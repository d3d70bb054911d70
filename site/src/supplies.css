.shelf { display: grid; grid-template-columns: repeat(3, 1fr); gap: 0.4rem; }

.supply {
  display: grid;
  justify-items: center;
  gap: 0;
  padding: 0.5rem 0.25rem 0.4rem;
  border: 1px solid var(--line);
  border-radius: var(--radius);
  background: rgb(255 255 255 / 0.05);
  line-height: 1.25;
  cursor: pointer;
  user-select: none;
}

.supply:hover { background: rgb(255 255 255 / 0.11); }
.supply[aria-pressed="true"] { border-color: var(--gold); background: rgb(240 195 106 / 0.16); }
.supply small { color: var(--dim); }
.larder .supply :global(svg) { width: 1.7rem; height: 1.7rem; margin-bottom: 0.15rem; color: var(--gold); stroke-width: 1.5; }

.wedges { display: flex; flex-wrap: wrap; gap: 0.4rem; }
.tray .supply { padding: 0.5rem; }
