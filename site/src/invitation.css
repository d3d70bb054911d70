.invitation {
  grid-area: wish;
  display: grid;
  gap: 0.7rem;
  padding: 1.1rem;
  border-radius: 14px;
  background: linear-gradient(#fbf3df, #f3e5c6);
  color: var(--ink);
  outline: 1px solid #c9a45a;
  outline-offset: -6px;
}

p { margin: 0; }
h2 { margin: 0.1rem 0 0.35rem; font: 600 1.45rem/1.15 var(--font-heading); outline: none; scroll-margin-top: 8rem; }
.kicker { color: #7d5a14; font-size: 0.72rem; font-weight: 700; letter-spacing: 0.1em; text-transform: uppercase; }
.story { font: italic 1.05rem/1.3 var(--font-heading); }

.portraits { display: flex; flex-wrap: wrap; justify-content: center; gap: 0.4rem; --portrait-width: min(86%, 29dvh); }
.portraits.family { --portrait-width: calc(50% - 0.2rem); }
.tally { display: grid; gap: 0.45rem; }
.kin { display: contents; }
.difference { color: #6b4a0c; font-size: 0.85rem; font-weight: 600; line-height: 1.3; }

footer { display: grid; gap: 0.5rem; padding-top: 0.6rem; border-top: 1px solid #d9c391; }
.prize { display: flex; align-items: center; gap: 0.45rem; font-size: 0.9rem; }
.pearl { width: 1rem; height: 1rem; border-radius: 50%; background: var(--pearl); box-shadow: 0 1px 2px rgb(0 0 0 / 0.45); }

details { padding: 0; border: 0; background: none; }
summary { padding: 0; color: #6b4a0c; font-size: 0.9rem; font-weight: 600; }
.hint { margin: 0.3rem 0 0.5rem; font: italic 1rem/1.25 var(--font-heading); }
footer :global(button) { border-color: #c9a45a; background: #fffaf0; color: var(--ink); }
footer :global(.about) { margin: 0; font-size: 0.9rem; }

/* On a short laptop, three portraits share a line, which leaves room for their rows of arms. */
@variant wide-and-short {
  .portraits.family:has(> :global(:nth-child(3))) { --portrait-width: calc(33.3% - 0.27rem); }
}

@variant wide-and-very-short {
  .tally { gap: 0.15rem; }
}

@variant small-laptop, wide-and-very-short {
  .invitation { gap: 0.5rem; padding: 0.9rem; }
  h2 { font-size: 1.25rem; }
  .story { font-size: 0.98rem; }
  .portraits.family:has(> :global(:nth-child(3))) { --portrait-width: calc(33.3% - 0.27rem); }
}

/* When the card is above the pool, the portraits go beside the words. */
@variant tablet {
  .invitation { grid-template-columns: minmax(0, 1fr) auto; gap: 0.5rem 0.8rem; padding: 0.9rem; }
  .invitation > * { grid-column: 1; }
  .invitation > .portraits { grid-area: 1 / 2 / span 3; align-content: start; --portrait-width: 13rem; }
  .invitation > .portraits.family { grid-row: 1; --portrait-width: 9rem; }
  .family ~ * { grid-column: 1 / -1; }
  .tally { display: flex; flex-wrap: wrap; gap: 0.3rem 1.5rem; }

  /* These have lines of their own, so that the pool below stays put as they change. */
  .difference { order: 1; flex-basis: 100%; display: flex; flex-wrap: wrap; column-gap: 0.6rem; }
  .family ~ .tally .difference { order: 0; flex: 1 1 14rem; display: block; align-self: center; }
  .family ~ .tally .kin { flex-basis: 100%; display: flex; flex-wrap: wrap; gap: inherit; }
}

/* On a phone the card is cut in two, and its parts take their places in main's grid. */
@variant phone {
  .invitation, header, .tally { display: contents; }
  .invitation::before, .invitation::after { content: ""; align-self: stretch; border-radius: 12px; background: linear-gradient(#fbf3df, #f3e5c6); }
  .invitation::before { grid-area: title / title / wanted / portraits; }
  .invitation::after { grid-area: kicker / kicker / footer / footer; z-index: 0; }
  .kicker, .story, .tally > :global(*), footer { z-index: 1; margin: 0 0.7rem 0.5rem; }

  h2 { grid-area: title; margin: 0.3rem 0 0.2rem 0.6rem; font-size: 1.05rem; }
  .portraits, .portraits.family { grid-area: portraits; flex-wrap: nowrap; gap: 0.3rem; margin: 0.3rem 0.4rem 0.1rem; --portrait-width: 4.9rem; }
  .portraits.family:has(> :global(:nth-child(3))) { --portrait-width: 4rem; }
  .tally > :global(.wanted) { grid-area: wanted; margin: 0 0 0.2rem 0.6rem; }

  .kicker { grid-area: kicker; margin-block: 0.7rem 0.2rem; }
  .story { grid-area: story; font-size: 0.98rem; }
  .story:first-of-type { margin-top: 0.7rem; }
  .tally > :global(.present) { grid-area: present; }
  .difference { grid-area: difference; }
  .kin { grid-area: kin; display: flex; flex-wrap: wrap; gap: 0.5rem 1.2rem; }
  .kin:not(:has(> :global(*))) { display: none; }
  footer { grid-area: footer; margin-bottom: 0.7rem; }

  /* A row of arms that would make the top part taller goes in the lower one. */
  .large-wish .tally > :global(.wanted) { grid-area: spilled; margin: 0 0.7rem 0.5rem; }
  .large-wish .portraits.family:has(> :global(:nth-child(4))) { grid-area: wanted / 1 / wanted / -1; gap: 0.75rem; margin-top: 0; --portrait-width: 3.6rem; }
}
