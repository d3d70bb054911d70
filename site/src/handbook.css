.handbook { width: min(50rem, 100vw - 1.5rem); max-width: none; border: 1px solid var(--line); background: #0a2833; }
.heading { display: flex; flex-wrap: wrap; align-items: center; justify-content: space-between; gap: 0.5rem; }
h2 { margin: 0; color: var(--gold); font: 500 1.6rem var(--font-heading); }
h3 { margin: 0.9rem 0 0.2rem; font: 500 1.2rem var(--font-heading); }
p { margin: 0 0 0.6rem; }

.leaves { display: grid; grid-template-columns: repeat(auto-fit, minmax(min(18rem, 100%), 1fr)); gap: 0 2rem; margin: 0; }
ul { display: grid; gap: 0.3rem; margin: 0; padding: 0; list-style: none; }
li { display: flex; align-items: center; gap: 0.8rem; margin: 0; }
