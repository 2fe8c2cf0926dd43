/* On paper the page is light, apart from the lamps' panel, and has no controls. */
@page { size: landscape; }
@page sheet { size: A4 portrait; margin: 12mm 8mm; }

@media print {
  .app { --hall: white; --raised: white; --brass: #8a6a2a; }
  .app, .desk, .call-sheet { display: block; height: auto; }
  .masthead p, .app:has(.call-sheet) .masthead .unplaced, .bar, .news, .inspector, .call-sheet > .row { display: none; }
  .board, .sheet-table { overflow: visible; }
  .headings { position: static; }
  .desk { outline: none; }
  .board .tree-row[aria-selected="true"] { background: none; }
  .app :is(.cells .title, .cells .wait, .waits, .unplaced) { color: black; }
  .strip { print-color-adjust: exact; }

  /* There's no selecting a row to read the rest of its title, so it wraps. */
  .cells .title { overflow: visible; overflow-wrap: anywhere; white-space: normal; }
  .cells .minutes { align-self: center; }
  .board .tree-row { break-inside: avoid; }

  /* The call sheet fits one page. */
  body:has(.call-sheet) { page: sheet; }
  .app:has(.call-sheet) .masthead { padding: 0 0 0.4rem; }
  .call-sheet { padding: 0; }
  .sheet-table { margin: 0; }
  .sheet-table table { width: 100%; }
  .sheet-table :is(th, td) { width: auto; height: 19px; padding: 0 3px; font-size: 7.5pt; line-height: 1.2; white-space: nowrap; }
  .sheet-table td.wrap { width: 112px; min-width: 0; white-space: normal; }
  .sheet-table th button { height: auto; min-height: 0; margin: 0; padding: 0; font-size: inherit; }

  /* Even when it isn't showing, the arrow for sorting would push its heading down and aside. */
  .sheet-table th svg { display: none; }
}
