.supply {
  display: grid;
  justify-items: center;
  gap: 0;
  padding: 0.45rem;
  border: 1px solid var(--line);
  border-radius: var(--radius);
  background: rgb(255 255 255 / 0.05);
  line-height: 1.25;
  cursor: grab;
  user-select: none;
  touch-action: none;
}

.supply:hover { background: rgb(255 255 255 / 0.11); }
.supply[aria-pressed="true"] { border-color: var(--gold); background: rgb(240 195 106 / 0.16); }

.carried {
  position: fixed;
  z-index: 5;
  display: grid;
  justify-items: center;
  width: max-content;
  translate: -50% -125%;
  filter: drop-shadow(0 2px 4px black);
  pointer-events: none;
}
