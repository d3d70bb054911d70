/* The bar keeps room for its buttons, except on a phone, where the larder has that room until they're needed. */
.controls { display: grid; justify-items: center; align-content: start; gap: 0.4rem; min-height: 6rem; outline: none; container-type: inline-size; }

/* The prompt keeps room for two lines, so that a longer one never moves a button from under the mouse. */
.prompt { display: grid; align-items: center; min-height: 2.6em; margin: 0; text-align: center; font-size: 1.05rem; line-height: 1.3; text-wrap: balance; }
.prompt.refused, .controls .farewell { color: #ffb4a2; }
.prompt.spoken { font: italic 1.15rem/1.25 var(--font-heading); }
.verdict { margin: 0 0.6rem; text-align: center; color: var(--gold); font-weight: 600; }
.buttons { display: flex; align-items: center; flex-wrap: wrap; justify-content: center; gap: 0.3rem; }
[aria-disabled="true"] { opacity: 0.45; cursor: not-allowed; }

.rewind { display: flex; align-items: center; gap: 0.15rem; padding-inline-start: 0.8rem; }
.moves { margin-inline-end: auto; font-family: var(--font-heading); font-size: 1.1rem; }

@variant phone {
  .controls { gap: 0.2rem; min-height: 0; }
  .prompt { font-size: 0.9rem; }
  .prompt.spoken { font-size: 1rem; }
  .controls .aside { margin-bottom: 0.1rem; font-size: 0.8rem; line-height: 1.2; }
  .farewell ~ .aside { display: none; }
  .rewind :global(button) { height: 2.2rem; min-height: 0; }
}

/* A wedge's seven buttons keep to one line in a narrow bar, and those with only an icon give way first. */
@container (max-width: 34rem) {
  .buttons { width: 100%; gap: 0.2rem; }
  .buttons button:not(.icon) { padding-inline: 0.6rem; }
  .buttons button:not(.icon) :global(svg) { display: none; }
  .buttons :global(.icon) { flex: 1 1 1.75rem; min-width: 0; max-width: 2.75rem; padding-inline: 0; }
}

@container (max-width: 25rem) {
  .buttons:has(#give) button:not(.icon) { padding-inline: 0.45rem; font-size: 0.875rem; }
}

@media (hover: hover) { .for-touch { display: none; } }
@media (hover: none) { .for-mouse { display: none; } }
