.masthead { display: flex; flex-wrap: wrap; align-items: center; justify-content: space-between; gap: 0.5rem 1rem; max-width: 104rem; margin: 0 auto; padding: 0.7rem 1.25rem; }
h1 { margin: 0; font-size: 1.6rem; font-weight: 500; color: var(--gold); }
nav, .extras { display: flex; align-items: center; gap: 0.35rem; }

/* The top corners of the pool reach up this far, and mustn't take a ceremony's click. */
nav, .occasion { position: relative; z-index: 1; }

.date {
  display: grid;
  place-items: center;
  width: 2rem;
  height: 2rem;
  padding: 0;
  border: 1px solid var(--line);
  border-radius: 50%;
  color: var(--dim);
  font-size: 0.85rem;
  font-weight: 600;
  cursor: pointer;
}

.date:hover { border-color: var(--gold); }
.date.held { border-color: var(--gold); background: rgb(240 195 106 / 0.2); color: var(--gold); }
.date.pearl { border-color: transparent; background: var(--pearl); color: var(--ink); }
[aria-current="true"] { box-shadow: 0 0 0 2px #081d26, 0 0 0 4px var(--gold); }

/* The ways back to a whim and a challenge have to fit without pushing the pool down a row. */
.extras:has(.way-back) { flex-wrap: wrap; justify-content: center; gap: 0.2rem; }
.extras:has(.way-back) :global(button:not(.icon)) { padding-inline: 0.5rem; }

/* Where the row is short of room, the ceremonies close up, and then shrink. */
@variant wide {
  .masthead { flex-wrap: nowrap; }
  h1, .extras { flex: none; }
  nav { flex: 0 1 35rem; justify-content: space-between; gap: 0.1rem; min-width: 0; }
  .date { flex: 0 1 2rem; width: auto; min-width: 0; height: auto; min-height: 0; aspect-ratio: 1; }
}

@variant barely-wide {
  .masthead:has(.way-back) { column-gap: 0.5rem; }
  .masthead:has(.way-back) h1 { font-size: 1.3rem; }
}

@variant up-to-small-laptop {
  nav { order: 1; flex-basis: 100%; justify-content: center; }
}

@variant small-laptop {
  .masthead { row-gap: 0.2rem; padding: 0.3rem 0.75rem 0.6rem; }
}

/* A phone has three short rows: the title and its two helps, the ceremonies, and the other occasions. */
@variant phone {
  .masthead { justify-content: end; gap: 0.15rem 0.3rem; padding: 0.1rem 0.6rem 0.25rem; }
  h1 { flex: 1 1 50%; font-size: 1.15rem; }
  nav { flex-basis: calc(100% + 0.6rem); flex-shrink: 0; gap: 1px; margin-inline: -0.3rem; }
  .date { flex: 0 1 2rem; width: auto; min-width: 0; height: auto; min-height: 0; aspect-ratio: 1; font-size: 0.78rem; }
  .extras { display: contents; }
  .extras > :global(button) { height: 1.9rem; min-height: 0; padding-block: 0; padding-inline: 0.5rem; font-size: 0.85rem; }
  .extras > :global(.occasion) { order: 2; }
  [aria-current="true"] { box-shadow: 0 0 0 2px var(--gold); }
}
