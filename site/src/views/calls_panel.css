.scale { display: flex; justify-content: space-between; margin-top: 0.5rem; color: var(--muted-foreground); font-size: 0.7rem; }

ul { display: grid; gap: 0.8rem; margin: 0; padding: 0; }
li { display: flex; flex-wrap: wrap; align-items: baseline; justify-content: space-between; margin: 0; }
li p { width: 100%; margin: 0; color: var(--muted-foreground); font-size: 0.78rem; line-height: 1.35; }
strong { font-variant-numeric: tabular-nums; }
em { color: var(--waiting); font-size: 0.8rem; font-style: normal; }

svg { width: 100%; height: 7px; margin-bottom: 0.25rem; border-radius: 2px; background: var(--panel); }
rect { fill: transparent; transition: x 0.25s, width 0.25s, fill 0.25s; }
rect[data-activity="playing"] { fill: var(--playing); }
rect[data-activity="waiting"] { fill: var(--waiting); }
