# Reviews

## 2027-01-08, of commit 574c5e5

**No bug was found.**

### What was tried

All of it was done on the built page, in Chromium.

- 815 random drags, steps, moves, splits, joins, new hours, edits, best moves, Undos and Redos. Start times, free minutes, totals, previews, sentences and the call sheet were compared with a model written for this review, and the best move with a plain search. None differed.
- Hours at the edges: 06:00 and 23:55, a session that's just full or 5 minutes short, a day's sessions 30 and 25 minutes apart, and mistyped times. On a phone too, by touch.
- Two tabs, a killed browser, full storage, a saved week cut short, and Start over followed by Undo.
- Folded rows, shortcuts behind a dialog or a menu, double clicks, and names with markup, emoji or only invisible characters.
- The call sheet as a PDF, from a laptop and a phone, which had everyone on one page. The running order as a PDF, which had every movement, up to 72. Dragging in an outline of 155 rows.

### For the owner to decide

These look deliberate, but could hurt.

1. **Should Start over and New program ask first, or keep a copy?** Add a work and change Monday's hours, choose Start over, and reload. Undo is disabled, and the work and the hours are gone for good. Both buttons act on one click, and Undo lasts only until the tab is closed or reloaded, or another tab makes a change.
2. **Should the best move warn, or stop, on a very large week?** With the longest hours and 360 parts of 5 minutes, it froze the page for 113 seconds. It took 0.7 seconds for 42 parts, 1.7 for 72 and 4.3 for 162. README.md gives this under Limits, and a real week is unlikely to come near it.
3. **Should hours that are too short be refused?** Set the first draft's Monday to 19:00–21:00, and the page says that it "would run 5 min past 21:00". So a shorter booking can't be entered until something has been moved out, and the call sheet has the old times until then. The ticket doesn't cover this.

### Noticed

- README.md said that of two places that are as good, the best is the later. That holds within a session. Where moving a row to Tuesday afternoon or to Friday morning saved the same 2 h, the best move took Tuesday. An earlier ticket asked for "ties as today", so this is taken as a slip in README.md's words.
