/* The call sheet, on the screen and on paper. */
.call-sheet { flex: 1; min-width: 0; padding: 0.9rem 1.25rem; overflow-y: auto; font-variant-numeric: tabular-nums; }
.call-sheet > .row { margin-bottom: 0.75rem; }
.waits { color: light-dark(#8a5200, var(--waiting)); }

@page { size: landscape; }

@media print {
  .app, .desk { display: block; height: auto; background: none; }
  .masthead h1 { color: black; }
  .masthead p, .bar, .news, .call-sheet > .row { display: none; }
  .call-sheet { padding: 0; overflow: visible; zoom: 0.8; }
}
