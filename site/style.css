@import "stet/look";
@import "./styles/frame.css";
@import "./styles/board.css";
@import "./styles/sheet.css";
@import "./styles/narrow.css";
@import "./styles/print.css";

@palette { color: #c9a45c; gray: warm }

:root {
  --font-heading: "Iowan Old Style", "Palatino Linotype", Palatino, Georgia, serif;
  --hall: #191714;
  --raised: #221f1b;
  --panel: #090908;
  --rule: #35302a;
  --brass: #d2b276;
  --playing: #35c474;
  --waiting: #ffb02e;
  --refused: #ff8f7d;
}

/* What a change would do to the waiting and the calls, wherever that's forecast. */
[data-verdict="better"] { color: var(--playing); }
[data-verdict="same"] { color: var(--muted-foreground); }
[data-verdict="worse"] { color: var(--waiting); }
[data-verdict="refused"] { color: var(--refused); }
