/* Where there's no room beside a row, its lamps go under it. */
@container (width < 56rem) {
  .cells {
    grid-template-columns: minmax(0, 1fr) 3.2rem 5.6rem;
    grid-template-areas: "what start wait" "strip strip strip";
    grid-template-rows: minmax(1.8rem, auto) auto;
  }

  .tree-row .strip { padding-block: 0.35rem; }
  .headings { grid-template-rows: 0 auto; min-height: 1.9rem; }
  .cells.headings > span, .break .strip { display: none; }
}

@container (width < 30rem) {
  .cells { grid-template-columns: minmax(0, 1fr) 3.2rem 0; }
  .cells .wait { display: none; }
  .cells .strip { gap: 1%; padding-inline: 0.4rem; }
  .cells.headings .bank { font-size: 0.52rem; }
}

@container (width < 22rem) {
  .cells .what { gap: 0.2rem; padding-right: 0.2rem; }
}

@media screen and (width < 64rem) {
  .legend { order: 1; width: 100%; }
}

/* On a phone the inspector goes below the outline, and scrolls to show the calls. */
@media screen and (width < 48rem) {
  .app { min-height: 38rem; }
  .masthead { display: grid; grid-template: auto 1rem / minmax(0, 1fr) 8.75rem; gap: 0 0.5rem; padding: 0.5rem 0.75rem 0; }
  .masthead .unplaced { padding: 0; border: 0; font-size: 0.7rem; }
  .masthead h1 { font-size: 1.15rem; white-space: normal; }
  .masthead hgroup p { display: none; }
  .total { grid-area: 1 / 2 / 3; font-size: 0.7rem; }
  .total strong { font-size: 1.3rem; }

  .bar { gap: 0.3rem; padding-inline: 0.75rem; }
  .bar ul.legend { column-gap: 0.55rem; font-size: 0.62rem; }
  .tools { --gap: 0; }

  .desk { flex-direction: column; }
  .inspector { width: auto; height: 9.5rem; border-top: 1px solid var(--rule); border-left: 0; }
  .inspector section { padding: 0.5rem 0.75rem; }
  .inspector h2 { font-size: 1rem; }
  .selection p { display: none; }
  .actions { display: flex; flex-wrap: wrap; }
  .actions > button { flex: auto; }
  .actions svg { display: none; }
  .news { padding-inline: 0.75rem; font-size: 0.75rem; }
}
