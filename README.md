# Rehearsal Order Planner

This planner helps an orchestra's personnel manager arrange a week of rehearsals, so that players wait less and go home sooner. It shows the week as an outline of days, sessions, works and movements. Beside every row is a lamp for each of the 43 players, in score order: green for playing, amber for waiting, and unlit for someone who hasn't come yet or has gone. Rearrange the rows to put out the amber.

It's a web page with no server, written in Stet. Stet's pages are experimental, and this one has only been tried in Chromium.

    stet run --watch       # serves it, and prints its address (needs Node 22.15 or later)
    stet test --scripts    # runs the tests, most of which need Chromium
    stet prove             # proves the claims
    stet release           # writes the site to site/dist

## A few words

- A **session** is one rehearsal, such as Monday evening. The six sessions and the players are invented, and fixed.
- The **program** gives the works, each movement's minutes and instruments, and the soloist. Any movement that needs the soloist counts as a concerto.
- A **part** is some or all of a movement's minutes, in one session. Minutes that are in no session are **not yet placed**.
- A **call** is one person's time at one session, from the first thing that they play to the end of the last. Someone who plays nothing has the session off.
- **Waiting** is the rehearsal time that someone sits out during a call. Totals add it up over everyone.
- The **first draft** is the week that the page starts with. It has a sample program, with simplified scorings, in the sessions' usual hours.

## An example: send the trombones home early

In the first draft, Monday begins and ends with Brahms's Finale. The trombones play nothing else, so their call is 19:00–21:05.

1. Open the page. Monday's second "IV. Finale", at 20:40, is selected.
2. Choose Earlier twice, or press Alt+↑ twice. That part now starts at 19:30.
3. Look under "Calls for Monday evening". The trombones' call is 19:00–19:55, and the week's waiting has fallen from 27 h 35 min to 24 h.

## Using it

| To | Do this | Or press |
|-|-|-|
| Move a movement or a whole work | Drag it, and its start, the total waiting and the calls are previewed | Alt+↑, Alt+↓ |
| Send it to its best place in another session, or back to Not yet placed | Choose Move to… | Alt+M |
| Share a movement's time between sessions, in steps of 5 minutes | Choose Split… | Alt+S |
| Put two of its parts together again | Choose Join… | Alt+J |
| Change a session's start or end | Select it, and choose Hours… | Alt+H |
| Add, edit or remove works and movements, or change the soloist | Open Program | |
| Let the page find a move | Choose Make the best move | Alt+B |
| See whose a lamp is, and how long they play and wait | Rest the pointer on it, or open "Each player in this row" | |
| Undo a change | Choose Undo | Ctrl+Z or ⌘Z |
| Search, sort or print everyone's calls | Open Call sheet | |

## Rules that must always hold

1. Every call covers all that the person plays in the session. Everyone is free between a day's sessions.
2. Someone who doubles, such as on flute and piccolo, is one person with one lamp and one call.
3. Each movement's minutes in sessions, plus those not yet placed, are exactly what the program gives it. So moving, splitting and joining never lose a minute.
4. A 15-minute break comes before any movement that would take the playing past 90 minutes on end, and no part is longer than 90 minutes. A break uses up the session's time, and isn't counted as waiting.
5. A rehearsal begins at its session's start, and never runs past its end. Nobody is called outside those hours.
6. A session ends after it starts, and a day's second session starts at least 30 minutes after its first ends.
7. No concerto is placed in a session for which the soloist is away.
8. A move, split, join or change of hours that would break one of these rules is refused with the reason, and nothing shifts. So is a bad entry in a form.
9. The best move never adds a call.
10. Start over and New program erase nothing without asking first.
11. The week, with its program and hours, is kept in the browser, outlasts a crash, and is the same in every tab. A change in one tab clears Undo in the others, so that none can erase it.

## The other rules

### What a change does, and Undo

- A change adds a call where someone was off and is now called, and drops one where someone was called and is now off. The two aren't set against each other.
- Wherever the page gives a change's difference in waiting, as it does after an edit, it gives its calls too: "2 h less waiting, 3 calls added, 1 call dropped". A count of zero is left out.
- A choice is amber if it adds waiting. It's also amber if it adds a call or sends minutes back, however much waiting it saves.
- Each change is one step of Undo, including an edit, new hours and Erase. One that's refused or canceled is no step, and nor is saving a form as it was.
- A work's row stands over each run of its movements, so two runs that meet become one row. Days and sessions don't move.

### The best move

- Of the allowed moves that add no call, the best is the one that saves the most waiting. If none of them saves any, nothing changes, and the page says so.
- Of two moves that save as much, the best is one that stays in its session, and then the shorter row. Of two places in one session that are as good, the best is the later. Of two other sessions, it's the earlier.

### Not yet placed

- These minutes stand at the outline's foot, in program order, with one row for each movement, under its work. They have no start, and call nobody.
- They're placed by dragging, Move to…, Split… or Join…, and a work's are placed all together or not at all. A work or a movement is sent back by dragging or Move to…. The best move, Alt+↑ and Alt+↓ neither take from there nor send there.
- If a row has a movement with over 90 minutes to place, Move to… gives that reason once, and offers Split… in place of the sessions. For a work, that splits its movement with the most minutes to place.
- While anything is there, the top of the page and the call sheet say how much, on paper too. The total waiting isn't green then, or during a drag that adds calls.

### A session's hours

- Times are on the 24-hour clock, in steps of 5 minutes, from 06:00 to 23:55. They can be typed as 18:30, 18.30 or 1830, since a phone's number keys may have no colon.
- Every time that's shown or printed goes by the hours, as do moves, previews and the best move.
- Changing one session's hours changes nothing in any other. The sessions keep their names and days, and the soloist is away for the same ones.
- The sentence after a change of hours gives the session and its new hours, as does that of an Undo, Redo or Start over that changes them.

### The program

- A work has a composer and a title, and may have no movements. A movement has a title, 5 to 300 minutes in steps of 5, and at least one instrument. The soloist has a name, an instrument and sessions away, and is listed as in "Solo violin". No name may be blank, and things with the same title stay distinct.
- A new work goes at the program's end, and a new movement at its work's end. It starts with the instruments of the movement before it in the program, even if that's in another work.
- A new movement's minutes, and any that are added to an old one, go to Not yet placed.
- Minutes that are cut come first from Not yet placed, and then from the movement's parts, latest in the week first. A part that's emptied goes, and so do all the parts of a movement or a work that's removed.
- If an edit leaves parts needing the soloist while the soloist is away, just those parts go to Not yet placed, and the sentence says why. If the same edit cuts minutes, the cut is made first. Every other part keeps its session, order and minutes.

### Erasing, saving and other tabs

- New program removes every work, and keeps the soloist and the hours. Start over brings back the first draft, with the sample program, its soloist and the usual hours.
- Their question says what will go, and Cancel or Escape changes nothing. Removing one work or movement doesn't ask.
- A week that was saved without a program has the sample, and one that was saved without hours has the usual ones.
- If another tab changes the week, that question or an open Hours… closes, and nothing is erased or saved. If another tab changes the program, an open form closes, and an edit that was meant for the old program isn't made.

## Details of keys, focus and display

### Dragging, keys and the focus

- A finger rests on a row to lift it, and Escape cancels a drag.
- Picking a row up selects it. Until the pointer has gone over 12 pixels up or down, the outline stays still and letting go changes nothing. A plain click near the outline's edge scrolls its row clear.
- Carrying a row to the outline's top or foot scrolls it. A row that was near that edge already has to come over halfway to it.
- A key that doesn't apply to the selected row gives the reason.
- Undo selects the row that went back, and Redo selects it where it lands, whatever has been selected since. A change of hours and its Undo select the session. An edit and its Undo select the outline's last row for what was edited, if there is one.
- A button that can still be used keeps the focus. If a change in this tab or another leaves the focus nowhere, as when the last join disables Join…, it goes to the outline's selected row. On the call sheet or the program, it goes to the tab.
- The question before erasing opens with the focus on Cancel.

### On the screen and on paper

- A row that holds several movements shows a lamp in both colors for someone who plays and waits in it.
- A session's calls list together those who have just the same session. Those who come first are listed first, and among them those who leave first. Those who aren't called are last.
- Every call on the call sheet can be read in full, as can its names, chairs, totals and headings, with the browser's font at 16 to 24 pixels. The sheet scrolls sideways if the window is too narrow, and a long soloist's name or instrument wraps.
- A call sheet that's printed after a search has just the matches.
- In the printed running order, a long title wraps. On the screen it's cut short, and selecting its row gives the rest.
- With forced colors, as in a high-contrast theme, the lamps keep their colors and their dark panel, in the legend too. An unlit lamp is hollow, and an open row's lamps aren't dimmed.

## Limits

- Alt+↑ and Alt+↓ stop at a place that's refused, and give the reason. So if an evening has 70, 30 and 25 minutes, the first can be dragged to the end but can't step there, since the middle needs a second break. The keys have to go round by another session.
- The page stands still, with no warning, while it looks for the best move, which is meant for weeks of up to about 40 parts. That took 0.3 to 0.6 seconds for 40 parts, 3.4 for 162, and 74 for 360.
- Movements with the same composer and title read alike in sentences, such as "Moved Brahms IV. Finale to…", even if they're in different works.
- At a 24-pixel font, a phone's outline scrolls sideways, and some section names above the lamps overlap.
- At the usual font, the call sheet fits one A4 page, with room for the soloist's name to take about eight lines.
- Reload any open tabs after the planner is updated. A tab that's so old that it has no Hours… button puts back the usual hours when it saves. If the week doesn't fit those, that tab can't read it, shows the first draft, and replaces the week at its next change.

## What's proved, and what's only tested

What's proved holds for every input, and what's tested holds for those that were tried. Apart from erasing, the proofs are about the functions in site/src/rules. These gaps apply to every rule:

- **The page itself is only tested,** in a browser. That includes which row, place or edit a click, key or drag stands for, which week and hours each view is given, Undo, Redo, Start over, other tabs, the focus, and all that's drawn or printed.
- **Wording is only tested,** as are colors and how a time is written.
- **Saving is only tested,** as is opening an older version's week. Each time a week is read, it's checked against the rules under "Every week".
- **Some facts are taken as given:** who plays which instrument, the usual hours, the 90 and 15 minutes of the break rule, and that times run from 06:00 to 23:55 in steps of 5.
- **A proof says nothing if its function panics.** Changing the week or its hours, fitting it to an edited program, previews, a session's calls and the call sheet are proved never to. For the rest, such as the outline and the best move, that's only tested.

Each paragraph below says what's proved, and ends with what's only tested.

**Every week** (week.stet, week_hours.stet) holds only the program's movements, keeps rules 3, 6 and 7, and has no session that overruns. The rows under Not yet placed, their order and their total are only tested.

**Times and calls** (timetable.stet, calls.stet). Movements follow each other from the session's start, with no overlap and no gap but the breaks, which come just where rule 4 says. A call covers all that the person plays, on either instrument. It begins and ends with something that they play, within the session's hours. People wait only during movements between two that they play, and the total counts all of that once. The break's own row and a session's free minutes are only tested.

**Rearranging** (moves.stet, changes.stet). Moving, splitting and joining never lose or add a minute, and disturb no other part. Moving a placed row takes just its movements, in order, and is ignored only if it's there already. What's moved, split off, placed or joined lands where it was aimed, and sending back takes out just the chosen parts. A change is refused, with a true reason and nothing shifted, exactly if it would overrun a session, need an absent soloist or make a part of over 90 minutes, or is impossible. It's only tested which splits and joins are offered, and where Alt+↑, Alt+↓ and a drop on a day or a session aim.

**New hours** (week.stet) are accepted exactly if they keep rule 6 and the rehearsal still fits. Refused ones change nothing, and the reason is true. The session's movements and breaks shift by just as much as its start, and nothing else changes. No move, split, join or edit changes the hours. Reading a typed time, and the count of breaks in the reason, are only tested.

**An edit** (refit.stet, program.stet, typed.stet) cuts minutes and sends parts back just as "The program" says, and leaves the other parts and movements as they were. A movement's minutes and instruments are accepted exactly if they're within its limits. A blank name is checked for on every save. Program order, New program, a new movement's first instruments and a refused form's changing nothing are only tested.

**A preview** (forecast.stet, effect.stet) has the running order that the change would make and its true difference in waiting, or else a true reason to refuse it. The calls that it adds and drops are exactly the call sheet's cells that change from Off and to Off. The session and start that are given for the moved row are only tested.

**The best move** (advice.stet) is allowed, saves waiting and adds no call, and is found whenever there is one. No such move of a work or a movement saves more. Move to… and Split… choose the allowed place in a session that leaves the least waiting. Ties, and the place that's chosen when all are refused, are only tested.

**The lists of calls** (call_groups.stet, call_sheet.stet). A session's list has each person once, earliest first, with their own call, their waiting, and what they do in each movement. The call sheet has each person's call or Off for each session, and their playing and waiting for the week. Grouping people whose sessions are alike, and the sheet's headings, searching and sorting, are only tested.

**The outline** (outline.stet) lists all that's rehearsed in each session, once and in order, and a placed work's row covers a whole run of its movements. A session and each row in it have a lamp for each person, with the minutes that they play and wait there. A day's lamps add up its sessions'. That each day has a row, the order of days and sessions, which row is under which, and a row's totals are only tested.

**Erasing** (site/src/app.stet). No click, key or task can run Start over or New program unless it has asked a question and been told yes. This rests on Stet's experimental model of a page. What the question says, and that Erase does erase, are only tested.

The tests also rearrange, edit and change the hours of weeks at random (gestures.tests), and compare the changes, refusals, rows, lamps, breaks and calls with a plain, minute-by-minute model (model.tests). The best move and the best place are compared with a plain search.

## The code

The code is in site/src.

- rules/ has the rules, with no vars or views, and rules/proofs has the lemmas that their claims lean on. The players, the sessions, the usual hours and the sample are tables there. Start with week.stet.
- The files at the top have the page's state. plan.stet keeps the week. Every change to it, apart from Undo and Redo, is a `Request` (rules/requests.stet), which changing.stet carries out unless other_tabs.stet says that another tab got in first.
- views/ draws the page.
- Tests sit beside what they test, and the page's tests share helpers.tests. Keep model.tests, and each spec function, apart from the code that it checks, however alike they look.

The scripts in test/, at the project's top, drive Chromium themselves for what a page test can't set: the browser's font size, and forced colors, which are only emulated.

The page uses Stet's look, tree_view, sortable's `dragging`, data_table, undo, icons, dialog, menus, shortcuts, tabs, toasts and tooltips. It leaves out these:

- It doesn't use tree_view's `Movable` or sortable's lists, only the pieces under them. `Movable` only reports the drop, so there could be no preview, and its locked rows take no others, as a session has to. Sortable's lists are flat.
- A movement's instruments are checkboxes, and not combobox's `MultiSelect`. Most of the 30 are usually chosen, and checkboxes in score order show which are missing, as chips wouldn't.
- The program isn't a data_table, since it's a list of works with their movements under them, in an order that mustn't be sorted.
- There are no panes, since the panel beside the outline has a fixed width, and goes under it on a phone.
