form { overflow-wrap: anywhere; }

/* On a phone the form scrolls, and its buttons and any reason stay in sight. */
footer { position: sticky; bottom: 0; flex-wrap: wrap; background: var(--popover); box-shadow: 0 0.75rem 0 1.25rem var(--popover); }
footer p { flex: none; width: 100%; margin: 0; }
