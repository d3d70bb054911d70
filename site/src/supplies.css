.shelf { display: flex; flex-wrap: wrap; gap: 0.4rem; }
.shelf > :global(.supply) { width: 5.45rem; }
.shelf small { color: var(--dim); }
.shelf :global(svg) { width: 1.7rem; height: 1.7rem; margin-bottom: 0.15rem; color: var(--gold); stroke-width: 1.5; }

.wedges { display: flex; flex-wrap: wrap; gap: 0.4rem; }

/* Until the first move, the larder shows where to begin. */
.beckoning { border-color: var(--gold); box-shadow: 0 0 1.1rem rgb(240 195 106 / 0.22); }

@variant small-laptop, wide-and-short {
  .shelf, .wedges { gap: 0.2rem; }
  .shelf > :global(.supply) { width: calc((100% - 0.4rem) / 3); padding: 0.2rem 0; font-size: 0.9rem; line-height: 1.15; }
  .shelf :global(svg) { width: 1.3rem; height: 1.3rem; margin-bottom: 0; }
  .wedges > :global(.supply) { min-height: 0; padding: 0.25rem; }
  .wedges :global(.bead) { width: 1.4rem; height: 1.6rem; font-size: 0.85rem; }
  .wedges :global(.bead.web) { height: 1.2rem; }
}

@variant phone {
  .larder, .tray { padding: 0.2rem; }
  .tray { display: grid; grid-template-columns: minmax(0, 1fr); align-content: center; }
  .tray .aside { padding-inline: 0.4rem; font-size: 0.8rem; }
  .shelf, .wedges { justify-content: center; gap: 0.2rem; }
  .shelf > :global(.supply) { flex: 1 1 0; width: auto; min-width: 3.4rem; max-width: 5.45rem; padding: 0.2rem 0; font-size: 0.8rem; line-height: 1.15; }
  .shelf small { font-size: 0.72rem; }
  .shelf :global(svg) { width: 1.3rem; height: 1.3rem; margin-bottom: 0; }
  .wedges > :global(.supply) { max-width: 100%; padding: 0.25rem 0.15rem; }
  .wedges :global(.bead) { width: 1.18rem; font-size: 0.8rem; }
}
