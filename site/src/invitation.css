.invitation {
  grid-area: wish;
  display: grid;
  gap: 0.7rem;
  padding: 1.1rem;
  border-radius: 14px;
  background: linear-gradient(#fbf3df, #f3e5c6);
  color: var(--ink);
  outline: 1px solid #c9a45a;
  outline-offset: -6px;
}

p { margin: 0; }
h2 { margin: 0.1rem 0 0.35rem; font: 600 1.45rem/1.15 var(--font-heading); outline: none; scroll-margin-top: 8rem; }
.kicker { color: #7d5a14; font-size: 0.72rem; font-weight: 700; letter-spacing: 0.1em; text-transform: uppercase; }
.story { font: italic 1.05rem/1.3 var(--font-heading); }

.portraits { display: flex; flex-wrap: wrap; justify-content: center; gap: 0.4rem; --portrait-width: min(86%, 29dvh); }
.portraits.family { --portrait-width: calc(50% - 0.2rem); }
.tally { display: grid; gap: 0.45rem; }

footer { display: grid; gap: 0.5rem; padding-top: 0.6rem; border-top: 1px solid #d9c391; }
.prize { display: flex; align-items: center; gap: 0.45rem; font-size: 0.9rem; }
.pearl { width: 1rem; height: 1rem; border-radius: 50%; background: var(--pearl); box-shadow: 0 1px 2px rgb(0 0 0 / 0.45); }

details { padding: 0; border: 0; background: none; }
summary { padding: 0; color: #6b4a0c; font-size: 0.9rem; font-weight: 600; }
.hint { margin: 0.3rem 0 0.5rem; font: italic 1rem/1.25 var(--font-heading); }
footer :global(button) { border-color: #c9a45a; background: #fffaf0; color: var(--ink); }
footer :global(.about) { margin: 0; font-size: 0.9rem; }

/* When the card is above the pool, the portraits go beside the words. */
@media (max-width: 1120px) {
  .invitation { grid-template-columns: minmax(0, 1fr) auto; gap: 0.5rem 0.8rem; padding: 0.9rem; }
  .invitation > * { grid-column: 1; }
  .invitation > .portraits { grid-area: 1 / 2 / span 3; align-content: start; --portrait-width: 13rem; }
  .invitation > .portraits.family { --portrait-width: 9rem; }
  .tally { display: flex; flex-wrap: wrap; gap: 0.3rem 1.5rem; }
}

@media (max-width: 720px) {
  .invitation > .portraits { grid-area: 1 / 2; --portrait-width: 9.5rem; }
  .invitation > .portraits.family { grid-area: auto / 1 / auto / -1; --portrait-width: 6.5rem; }
  .invitation > :is(.tally, footer) { grid-column: 1 / -1; }
  h2 { font-size: 1.25rem; }
  .story { font-size: 0.98rem; }
}
