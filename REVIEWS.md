# Reviews

## 2027-01-08, of commit 574c5e5

**No bug was found.**

### What was tried

All of it was done on the built page, in Chromium.

- 815 random drags, steps, moves, splits, joins, new hours, edits, best moves, Undos and Redos. Start times, free minutes, totals, previews, sentences and the call sheet were compared with a model written for this review, and the best move with a plain search. None differed.
- Hours at the edges: 06:00 and 23:55, a session that's just full or 5 minutes short, a day's sessions 30 and 25 minutes apart, and mistyped times. On a phone too, by touch.
- Two tabs, a killed browser, full storage, a saved week cut short, and Start over followed by Undo.
- Folded rows, shortcuts behind a dialog or a menu, double clicks, and names with markup, emoji or only invisible characters.
- The call sheet as a PDF, from a laptop and a phone, which had everyone on one page. The running order as a PDF, which had every movement, up to 72. Dragging in an outline of 155 rows.

### For the owner to decide

These look deliberate, but could hurt.

1. **Should Start over and New program ask first, or keep a copy?** Add a work and change Monday's hours, choose Start over, and reload. Undo is disabled, and the work and the hours are gone for good. Both buttons act on one click, and Undo lasts only until the tab is closed or reloaded, or another tab makes a change.
2. **Should the best move warn, or stop, on a very large week?** With the longest hours and 360 parts of 5 minutes, it froze the page for 113 seconds. It took 0.7 seconds for 42 parts, 1.7 for 72 and 4.3 for 162. README.md gives this under Limits, and a real week is unlikely to come near it.
3. **Should hours that are too short be refused?** Set the first draft's Monday to 19:00–21:00, and the page says that it "would run 5 min past 21:00". So a shorter booking can't be entered until something has been moved out, and the call sheet has the old times until then. The ticket doesn't cover this.

### Noticed

- README.md said that of two places that are as good, the best is the later. That holds within a session. Where moving a row to Tuesday afternoon or to Friday morning saved the same 2 h, the best move took Tuesday. An earlier ticket asked for "ties as today", so this is taken as a slip in README.md's words.

## 2027-01-08, a second review, of commit edc5eef

**Three bugs were found,** all in the page and none in the rules. Each starts from the first draft.

### Bugs, worst first

1. **Lifting a row near the outline's foot, and letting go on the spot, can move it to another session.**
   - *Input, by mouse:* Open the page at 1366 × 768, and don't scroll. Press on "II. Tom Thumb", at (200, 672). Let the mouse slip 6 pixels sideways, and let go at once.
   - *Input, by finger:* At 390 × 844, scroll until Thursday evening's "I. Un poco sostenuto" ends 20 pixels above the outline's foot. Rest a finger on its title for a second, and take it off without moving it.
   - *Right answer:* Nothing moves. The pointer never left the spot where the row was picked up, so no other place was chosen. That's what happens higher up the outline, and in both of these cases if the row was selected beforehand.
   - *What it did:* The outline jumped as the row lifted, by 30 pixels for the mouse and 60 for the finger. The mouse gave "Moved Ravel II. Tom Thumb to Tuesday evening at 19:00: 1 h 10 min more waiting", and so did a slip upward. The finger gave "Moved Brahms I. Un poco sostenuto to Friday morning at 10:00: 2 h 20 min more waiting, 36 calls dropped". The move is saved, and Undo takes it back only until a reload. In four of the five laptop and desktop windows that were tried, a row on the first screen did this.
2. **With a larger font, the call sheet hides when everyone can go home.**
   - *Input:* Set Chromium's font size to Large (20 pixels), and open Call sheet in a window of 1920 × 1000.
   - *Right answer:* Amara Okafor's Monday reads "19:00–21:05". SPEC.md has the page show "when each player can go home", and a third of the window is empty.
   - *What it did:* It reads "19:00–2…". All 229 calls are cut short, as they are at 18 and 24 pixels, and resting the pointer on one shows no more. At the usual 16, none is.
3. **In a high-contrast theme, there are no lamps.**
   - *Input:* Open the page with `forced-colors: active`, which Windows's contrast themes set. It was emulated here.
   - *Right answer:* Each row has its strip, in which playing, waiting and unlit can be told apart. SPEC.md asks for one "beside every row".
   - *What it did:* Every strip is blank under the sections' names, and the legend has its words but no lamps. The bars under Calls keep their colors.

### What was tried

All of it was done on the released page, in Chromium, and chosen from what the first review didn't list. The rest of it found no bug.

- Drags that go nowhere, at the outline's top, middle and foot. The wheel, the right button, a second finger, a canceled touch, and letting go outside the window.
- Larger fonts, forced colors, a phone on its side, and shortcuts with Caps Lock or a French, Russian or Mac layout.
- 1,200 random folds, keys, moves, Undos and changes of tab. The selected row was always the one under the keys and in the inspector.
- Weeks saved by builds of three earlier versions, which opened unchanged. Those versions left open beside this one, storage that's blocked, coming back by the Back button, and a second tab that only looks or is refused.
- The call sheet's search and sorting, and sorting across a move and its Undo.
- Titles with a NUL, half an emoji or escapes, across a reload. Removing a work or a movement and adding one again, and splitting 300 minutes by the keys.
- Outlines of 191 to 611 rows, where only those in sight are drawn, scrolled and printed. Dragging in one of 211, by mouse and by finger.

### For the owner to decide

The first review's three questions are still open.

1. **Should a printed call sheet say that it's only part of the orchestra?** Search for "trombone", and print. The page has three players and doesn't mention the search. That suits a section's own sheet, but a search that's been forgotten leaves 40 people off.
2. **Should long titles wrap in the printed running order?** "Tchaikovsky Symphony No. 6 in B minor, Pathétique" prints as "Tchaikovsky Symphony No. 6 i…". On the screen, selecting the row gives the rest, but on paper two works that begin alike can't be told apart.
