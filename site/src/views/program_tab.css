.program { display: grid; flex: 1; grid-template-columns: minmax(0, 54rem); gap: 0.9rem; place-content: start center; min-height: 0; padding: 0.9rem 0.75rem; overflow-y: auto; overflow-wrap: anywhere; }

section { padding: 0.7rem 0.9rem; border: 1px solid var(--rule); border-radius: 0.5rem; background: var(--raised); }
header, li { display: flex; align-items: center; gap: 0.5rem; margin: 0; }
:is(header, li) > :first-child { flex: 1; min-width: 0; }
h2 { margin: 0; color: var(--brass); font: 1.2rem/1.25 var(--font-heading); }
p { margin: 0; }
button { flex: none; }

ul { margin: 0.5rem 0 0; padding: 0; }
li { flex-wrap: wrap; row-gap: 0; padding-block: 0.4rem; border-top: 1px solid var(--rule); }
small { display: block; order: 1; width: 100%; }
.length { font-variant-numeric: tabular-nums; white-space: nowrap; }
