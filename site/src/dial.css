.healing { display: grid; gap: 0.4rem; }
.healing h2 { margin: 0; }

.join { display: grid; grid-template-columns: 8.2rem 1fr; align-items: center; gap: 0.7rem; }
.join h3 { margin: 0; font-size: 1rem; }
.join p { margin: 0.15rem 0 0; font-size: 0.88rem; line-height: 1.35; }
.reason { color: var(--dim); }
.outcome { color: var(--gold); font-weight: 600; }

.dial { width: 100%; }
.longer { fill: none; stroke: var(--dim); stroke-width: 2; stroke-dasharray: 2 6; opacity: 0.7; }
.shorter { fill: none; stroke: var(--gold); stroke-width: 5; stroke-linecap: round; }
.arrowhead { fill: var(--gold); }
.touching { --bead-fill: white; --bead-edge: white; }
.idle { --bead-fill: transparent; --bead-edge: transparent; --bead-ink: #7f9ea6; }

/*
What's previewed changes as the host points. If the page's height followed it, a scrolled page would
jump. So while something is held the clock has a fixed room, which is sized for an offer's two joins.
This much holds a heading and two dials of 8.2rem. Only a tablet keeps it.
*/
.reserved { height: 20.5rem; contain: size layout; }

/* Where two dials wouldn't fit, they fold away with their reasons, and leave what each join will grow. */
@custom-variant folded {
  @variant phone { @slot; }
  @variant small-laptop { &.long-tray { @slot; } }
}

.reserved {
  @variant folded {
    .join { display: block; }
    :is(.dial, .reason) { display: none; }
  }
}

@variant small-laptop {
  .healing .join { grid-template-columns: 6.5rem 1fr; gap: 0.5rem; }

  /* These hold a heading and two joins, open and then folded. Each has nearly 2rem more, for words that wrap. */
  .reserved { height: 18rem; }
  .reserved.long-tray { height: 10rem; }
}

/* The two joins lie side by side, just under the buttons, and this holds their two lines of text. */
@variant phone {
  .reserved { order: -1; height: 2.55rem; }
  .ahead { display: flex; justify-content: space-evenly; padding: 0.15rem; text-align: center; }
  .ahead .join h3 { font-size: 0.8rem; line-height: 1.2; }
  .ahead .outcome { margin: 0; font-size: min(0.88rem, 3.9vw); white-space: nowrap; }
  .ahead .aside { display: none; }

  /* An example there would pass for what a refused move grows. */
  .ahead.example { visibility: hidden; }
}

/*
A wide screen gives the clock whatever the tray leaves, so the dials shrink to fit, and fold at 16rem.
`folded` would need a query of the container's height for that, which would move nearly every test out
of the simulated browser. So they're squeezed to nothing here. --unless-folded is then 0, and is
otherwise too large to limit anything.
*/
@variant wide {
  .reserved { height: auto; container-type: size; }
  .ahead { --unless-folded: max(0px, (100cqh - 16rem) * 100000); gap: min(0.4rem, var(--unless-folded)); }
  .ahead .join { grid-template-columns: min(8.2rem, 50cqh - 2rem, var(--unless-folded)) 1fr; gap: min(0.7rem, var(--unless-folded)); }
  .ahead .join > div { display: flex; flex-wrap: wrap; align-items: center; justify-content: space-between; }
  .ahead :is(.reason, .aside) { width: min(100%, var(--unless-folded)); max-height: var(--unless-folded); overflow: hidden; }
}
