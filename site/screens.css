/*
The kinds of screen. Any style sheet names one as in `@variant phone { … }`, and the build writes
out its query. Tailwind is imported only because that's what lets a query have a name.
*/
@import "tailwindcss/theme.css" layer(theme);

/* These are the four layouts. */

/* One column, with the card cut in two round the pool. screen.stet reads this line too. */
@custom-variant phone (@media (max-width: 720px));

/* The card lies above the pool and the bench. This is an upright tablet, or a narrow window. */
@custom-variant tablet {
  @media (min-width: 721px) and (max-width: 999.9px), (min-width: 721px) and (max-width: 1120px) and (orientation: portrait) { @slot; }
}

/* The card, the pool and the bench lie in three narrow columns. A tablet on its side has this too. */
@custom-variant small-laptop (@media (min-width: 1000px) and (max-width: 1120px) and (orientation: landscape));

/* The three columns have their full width, and the masthead has one row. */
@custom-variant wide (@media (min-width: 1121px));

/* These take in a layout and all that are smaller. */

@custom-variant up-to-tablet {
  @media (max-width: 999.9px), (max-width: 1120px) and (orientation: portrait) { @slot; }
}

@custom-variant up-to-small-laptop (@media (max-width: 1120px));

/* These are wide screens that are short of room. */

/* Most laptops are this short, and get a small laptop's tighter bench. */
@custom-variant wide-and-short (@media (min-width: 1121px) and (max-height: 950px));

/* These get its tighter card as well. */
@custom-variant wide-and-very-short (@media (min-width: 1121px) and (max-height: 740px));

/* The masthead's one row is nearly full. */
@custom-variant barely-wide (@media (min-width: 1121px) and (max-width: 1260px));

/* A touch screen's buttons are larger. */
@custom-variant wide-with-touch (@media (min-width: 1121px) and (pointer: coarse));
