/* The outline. Its rows are extra/tree_view's, laid out here in columns. */
.board { flex: 1; min-width: 0; overflow-y: auto; scroll-padding-block: 5rem; container-type: inline-size; }

.cells {
  display: grid;
  flex: 1;
  grid-template-columns: minmax(20.5rem, 1fr) 3.4rem minmax(0, 2fr) 6rem;
  grid-template-areas: "what start strip wait";
  align-items: center;
  min-width: 0;
  min-height: 1.8rem;
  font-variant-numeric: tabular-nums;
  white-space: nowrap;
}

.cells .what { grid-area: what; display: flex; align-items: baseline; gap: 0.5rem; min-width: 0; padding-inline: calc(var(--indent) + 1.5rem) 0.7rem; }
.cells .title { overflow: hidden; text-overflow: ellipsis; }
.cells .start { grid-area: start; }
.cells .strip { grid-area: strip; align-self: stretch; background-color: var(--panel); }
.cells .wait { grid-area: wait; padding-right: 0.75rem; color: var(--waiting); font-size: 0.8rem; text-align: right; }
.cells .minutes { margin-left: auto; }
.cells :is(.minutes, .hours) { color: var(--muted-foreground); font-size: 0.75rem; }
.away { padding-inline: 0.4rem; border-radius: 1rem; background: #2c3040; color: #c0c9ee; font-size: 0.7rem; }

.headings { --indent: -0.25rem; position: sticky; top: 0; z-index: 3; min-height: 2.2rem; background: var(--hall); box-shadow: 0 1px var(--rule); }
.cells.headings > span { color: var(--muted-foreground); font-size: 0.75rem; }

.board .tree { overflow: visible; outline: none; }
.board .tree-row { position: relative; gap: 0; height: auto; padding: 0; border-radius: 0; }
.board .tree-arrow { position: absolute; top: 0; left: var(--indent); width: 1.4rem; height: 1.8rem; margin: 0; padding: 0; }
.board .tree-row:hover { --panel: #151412; }
.board .tree-row[aria-selected="true"] { --panel: #241d10; background: #3b2f1a; }

.board :is([data-level="day"], [data-level="unplaced"]) { --indent: 0.5rem; border-top: 1px solid var(--rule); background: var(--raised); }
.board [data-level="session"] { --indent: 1.1rem; border-top: 1px solid var(--rule); }
.board [data-level="work"] { --indent: 1.7rem; }
.board [data-level="movement"], .break { --indent: 2.5rem; }

.board :is([data-level="day"], [data-level="unplaced"]) :is(.cells, .tree-arrow) { min-height: 2.3rem; }
:is([data-level="day"], [data-level="unplaced"]) .title { color: var(--brass); font: 1.3rem var(--font-heading); }
[data-level="session"] .title { flex: none; font-weight: 700; }
[data-level="session"] .what { grid-column-end: start; }
[data-level="work"] .title { color: #dcd0b8; font: italic 1.02rem var(--font-heading); }

/* An open row only sums up those below it, so it gives way to them. */
.tree-row[aria-expanded="true"] { --lamp-height: 6px; }
.tree-row[aria-expanded="true"] .bank { opacity: 0.55; }
.tree-row[aria-expanded="true"] :is(.start, .wait) { color: var(--muted-foreground); }

.break { min-height: 1.4rem; color: var(--muted-foreground); }
.break .title { font-size: 0.8rem; font-style: italic; }
.break .strip { background-image: repeating-linear-gradient(-45deg, transparent 0 5px, #1d1b18 5px 7px); }

/* Dragging. */
.board .tree-row:is([data-level="work"], [data-level="movement"]) { cursor: grab; }
.grip { position: absolute; top: 0.45rem; left: calc(var(--indent) + 0.35rem); width: 0.9rem; height: 0.9rem; color: #7b7263; }
.board.dragging, .board.dragging .tree-row { cursor: grabbing; }
.board .dragged .cells { opacity: 0.4; }

/* Lifting a row selects it, and the tree scrolls to what's selected. But the browser doesn't scroll
   to something that already reaches past both ends of the view, so this keeps the outline still.
   src/drag.stet has the rest of this rule. */
.board.dragging :is(.tree-row, .break) { scroll-margin-block: 200vh; }

.board { --mark: #fff3d6; }
.board.refusing { --mark: var(--refused); }
.board [data-drop]::after { content: ""; position: absolute; inset: auto 0 -1px 2.5rem; z-index: 2; height: 2px; background: var(--mark); box-shadow: 0 0 8px var(--mark); }
.board [data-drop="above"]::after { inset-block: -1px auto; }

/* A high-contrast theme takes away every background, and the lamps and the drop's mark are nothing
   else. So they keep their own, and no row's lamps are dimmed. */
@media (forced-colors: active) {
  .cells .strip { forced-color-adjust: none; }
  .tree-row[aria-expanded="true"] { --lamp-height: initial; }
  .tree-row[aria-expanded="true"] .bank { opacity: 1; }
  .board [data-drop]::after { background: CanvasText; box-shadow: 0 0 0 1px Canvas; forced-color-adjust: none; }
}
