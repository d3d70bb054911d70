.basin { position: relative; width: 100%; max-width: max(100dvh - 11rem, 22rem); margin: 0 auto; user-select: none; -webkit-tap-highlight-color: transparent; }
.surface.aiming { touch-action: manipulation; }

.corner { position: absolute; aspect-ratio: 1; min-height: 0; padding: 0; translate: -50% -50%; border: 0; border-radius: 50%; background: none; cursor: pointer; touch-action: manipulation; }

@media (hover: hover) {
  .corner:hover { box-shadow: 0 0 0 2px var(--gold); }
}

/* A newborn comes forward while it closes and grows, and its button with it. It's out of the way at once if something is picked up. */
.basin:not(:has(.aiming)) :is(:global(.cradle), .corner) { transition: scale 0.35s, translate 0.35s; }
.basin :global(.newborn) { --bearing: calc(var(--order) * 90deg - 45deg); scale: 1.8; }
.basin :global(.cradle.newborn) { translate: calc(sin(var(--bearing)) * -454px) calc(cos(var(--bearing)) * 454px); }
.corner.newborn { translate: calc(sin(var(--bearing)) * -60% - 50%) calc(cos(var(--bearing)) * 60% - 50%); }

/* A touch screen's larger buttons would push the warning about the eldest off a laptop's screen. */
@variant wide-with-touch {
  .basin { max-width: max(100dvh - 12.5rem, 22rem); }
}

/* The pool leaves room for the wish above it, and for the buttons and the joins below. */
@variant phone {
  .basin { max-width: max(100svh - 22.25rem, 15rem); }
}
