.portrait { width: var(--portrait-width); margin: 0; }
.portrait > svg { display: block; width: 100%; border-radius: 50%; background: radial-gradient(#1a6070, #0a2833); box-shadow: 0 0 0 2px #c9a45a; }
.portrait.met > svg { box-shadow: 0 0 0 3px #23935c; }
figcaption { display: flex; align-items: center; justify-content: center; gap: 0.2rem; margin-top: 0.25rem; color: #5d4a22; font-size: 0.82rem; }
.met figcaption { color: #13683e; font-weight: 600; }

h3 { margin: 0 0 0.15rem; font-size: 0.85rem; font-weight: 600; }
.arm-row { display: flex; flex-wrap: wrap; gap: 0.1rem 0; margin: 0; padding: 0; list-style: none; }
.arm-row li { display: flex; margin: 0; }

.arm-sign { position: relative; display: inline-grid; justify-items: center; width: 1.22rem; font-size: 0.72rem; font-weight: 700; line-height: 1.2; }
.arm-sign svg { width: 1.45rem; margin: 0 -0.2rem; overflow: visible; fill: oklch(0.76 0.15 var(--hue)); stroke: oklch(0.48 0.12 var(--hue)); stroke-width: 1.3; }
.arm-sign.mirrored svg { fill: oklch(0.36 0.1 var(--hue)); stroke: oklch(0.62 0.14 var(--hue)); }
.arm-sign.straight svg { fill: oklch(0.56 0.16 var(--hue)); stroke: oklch(0.36 0.1 var(--hue)); }

@variant small-laptop {
  figcaption { gap: 0.1rem; font-size: 0.72rem; white-space: nowrap; }
}

@variant phone {
  figcaption { margin-top: 0.1rem; font-size: 0.68rem; line-height: 1.2; white-space: nowrap; }
  h3 { margin: 0; font-size: 0.78rem; line-height: 1.2; }
  .arm-sign { width: 1.1rem; }
}
