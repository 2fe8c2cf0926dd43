form { overflow-wrap: anywhere; }
.pair { display: grid; grid-template-columns: minmax(0, 1fr) 5.5rem; gap: 0.75rem; }
.pair input { width: 100%; }
.ticks { columns: 8rem; column-gap: 0.5rem; }
.ticks label { padding-block: 0.2rem; break-inside: avoid; }
.ticks input { scroll-margin-bottom: 7rem; }

/* On a phone the form scrolls, and its buttons and any reason stay in sight. */
footer { position: sticky; bottom: 0; flex-wrap: wrap; background: var(--popover); box-shadow: 0 0.75rem 0 1.25rem var(--popover); }
footer p { flex: none; width: 100%; margin: 0; }
