/* On paper the page is light, apart from the lamps' panel, and has no controls. */
@page { size: landscape; }

@media print {
  .app { --hall: white; --raised: white; --brass: #8a6a2a; }
  .app, .desk, .call-sheet { display: block; height: auto; }
  .masthead p, .app:has(.call-sheet) .masthead .unplaced, .bar, .news, .inspector, .call-sheet > .row { display: none; }
  .board, .sheet-table { overflow: visible; }
  .board .tree-row[aria-selected="true"] { background: none; }
  .app :is(.cells .title, .cells .wait, .waits, .unplaced) { color: black; }
  .strip { print-color-adjust: exact; }
  .call-sheet { padding: 0; zoom: 0.75; }
}
