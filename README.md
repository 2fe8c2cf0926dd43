# Rehearsal Order Planner

An orchestra's rehearsal week, as an outline of days, sessions, works and movements. Beside every row is a lamp for each of the 43 players, in score order: green for playing, amber for waiting, and unlit for not yet called or released. Rearrange the week to put out the amber, and see when everyone can go home.

It's a web page with no server, written in Stet. Stet's pages are experimental, and this one has only been tried in Chromium.

    stet run --watch       # serves it, and prints its address (needs Node 22.15 or later)
    stet test --scripts    # runs the tests, most of which need Chromium
    stet prove             # proves the claims
    stet release           # writes the site to site/dist

## Using it

| To | Do this | Or press |
|-|-|-|
| Move a movement or a whole work | Drag it, and its start, the total waiting and the calls are previewed. A finger rests on a row to lift it, and Escape cancels | Alt+↑, Alt+↓ |
| Send it to its best place in another session | Move to… | Alt+M |
| Share a movement's time between sessions, in steps of 5 minutes | Split… | Alt+S |
| Put two of its parts together again | Join… | Alt+J |
| Place minutes that are in no session | Drag them from Not yet placed, or use Move to…, Split… or Join… | |
| Take a movement or a work out of its session | Drag it to Not yet placed, or use Move to… | Alt+M |
| Change a session's start or end | Select it, and choose Hours… | Alt+H |
| Add, edit or remove works and movements, or change the soloist | Program | |
| Make the one move that saves the most waiting without adding a call | Make the best move | Alt+B |
| See whose a lamp is, and how long they play and wait | Rest the pointer on it, or open "Each player in this row" under the calls | |
| Take back a change | Undo | Ctrl+Z or ⌘Z |
| Search, sort or print everyone's calls | Call sheet | |

The week is kept in the browser, where it outlasts a crash, and is the same in every tab. A change in one tab clears Undo in the others, so that none can erase it. The roster and the six sessions are invented and fixed, as tables in site/src/rules, where the usual hours are too. The page starts with a sample program, whose scorings are simplified.

## The rules

- In each session, a player is called for the first thing that they play, and released after the last. Everyone is free between a day's sessions.
- Waiting is the rehearsal time that someone sits out during a call. Totals add it up over everyone. A row that holds several movements shows a lamp in both colors for someone who plays and waits in it.
- Someone who doubles, such as on flute and piccolo, is one person with one lamp and one call.
- A 15-minute break comes before any movement that would take the playing past 90 minutes on end. It uses up the session's time, and isn't counted as waiting.
- Moving, splitting and joining never lose rehearsal minutes.
- A change that would overrun a session, or put a concerto where the soloist is away, is refused with the reason, and nothing shifts.
- A drag changes the week only if the row is carried somewhere else. Picking a row up selects it, but until the pointer has gone over 12 pixels up or down, the outline stays still and letting go changes nothing.
- Carrying a row to the outline's top or foot scrolls it. A row that was near that edge already has to come over halfway to it.
- A work's row stands over each run of its movements, so two runs that meet become one row. Days and sessions don't move.
- A session's calls list together those who have just the same session. Those who come first are listed first, and among them those who leave first. Those who aren't called are last.
- A call is one person in one session. A change adds a call where someone was off and is now called, and drops one where someone was called and is now off. The two aren't set against each other.
- Wherever the page gives a change's difference in waiting, it gives its calls too, as in "2 h less waiting, 3 calls added, 1 call dropped". A count of zero is left out. A choice that adds a call is amber, like one that adds waiting, however much waiting it saves.
- The best move never adds a call. Of the allowed moves that add none, it's the one that saves the most waiting. If none of them saves any, nothing changes, and the page says so.
- Of two moves that save as much, the best is one that stays in its session, and then the shorter row. Of two places in one session that are as good, the best is the later. Of two other sessions, it's the earlier.
- Start over and New program always ask first, saying what will go, with the focus on Cancel. Cancel or Escape changes nothing, and is no step of Undo. Erase is one step. If another tab changes the week meanwhile, the question closes and nothing is erased. Removing one work or movement doesn't ask.
- Undo selects the row that went back, and Redo selects it where it lands, whatever has been selected since.
- A key that doesn't apply to the selected row gives the reason.
- If a change leaves the focus nowhere, as when the last join disables Join… or the best move takes Split… away, it goes to the outline's selected row. That holds for another tab's change too. On the call sheet or the program, it goes to the tab. A button that can still be used keeps the focus.

### Reading it

- Every call on the call sheet can be read in full, as can its names, chairs, totals and headings, with the browser's font at 16 to 24 pixels. The sheet scrolls sideways if the window is too narrow, and a long soloist's name or instrument wraps.
- A call sheet that's printed after a search has just the matches.
- In the printed running order, a long title wraps. On the screen it's cut short, and selecting its row gives the rest.
- With forced colors, as in a high-contrast theme, the lamps keep their colors and their dark panel, in the legend too. An unlit lamp is hollow, and an open row's lamps aren't dimmed.

### A session's hours

- Times are on the 24-hour clock, in steps of 5 minutes, from 06:00 to 23:55. They can be typed as 18:30, 18.30 or 1830, since a phone's number keys may have no colon.
- A session ends after it starts, and a day's second session starts at least 30 minutes after its first ends. A bad entry is refused with the reason.
- Hours that are too short for what the session holds are refused as an overrun, and nothing shifts.
- The rehearsal begins at the session's start. Every time that's shown or printed goes by the hours, as do moves, previews and the best move, and nobody is called before a session starts.
- Changing one session's hours changes nothing in any other session. The six sessions keep their names and days, and the soloist is away for the same ones.
- Each change is one step of Undo, which selects the session. Its sentence gives the session and its new hours, as does that of an Undo, Redo or Start over that changes them. Saving the same hours is no step.
- The hours are saved with the week. New program keeps them. Start over brings back the usual ones, which a week that was saved without hours has too.
- If another tab changes the week, an open Hours… closes, and what was typed in it isn't saved.

### The program

- A work has a composer and a title. A movement has a title, 5 to 300 minutes in steps of 5, and at least one instrument. Blank names and other bad entries are refused with the reason. Things with the same title stay distinct.
- A new work goes at the program's end, and a new movement at its work's end. It starts with the instruments of the movement before it in the program, even if that's in another work. A work may have no movements.
- The soloist has a name, an instrument and sessions away, and is listed as in "Solo violin". Any movement that needs the soloist counts as a concerto.
- New program removes every work, and keeps the soloist. Start over brings back the sample program, its soloist and its first draft.
- A new movement's minutes, and any that are added to an old one, go to Not yet placed.
- Minutes that are cut come first from Not yet placed, and then from the movement's parts, latest in the week first. A part that's emptied goes, and so do all the parts of a movement or a work that's removed.
- If an edit leaves parts needing the soloist while the soloist is away, just those parts go to Not yet placed, and the sentence says why. If the same edit cuts minutes, the cut is made first.
- Every other part keeps its session, order and minutes.
- Each edit is one step of Undo, and its sentence gives the difference in waiting and calls. One that's refused, or that changes nothing, is no step.
- An edit, and its Undo, select the outline's last row for what was edited, if there is one.
- The program is saved with the week. A week that was saved without one has the sample. If another tab changes the program, an open form closes, and an edit that was meant for the old program isn't made.

### Not yet placed

- Minutes that are in no session stand at the outline's foot, in program order, with one row for each movement, under its work. They have no start, and call nobody.
- Each movement's minutes in sessions, plus those not yet placed, are exactly what the program gives it.
- They're placed by dragging, Move to…, Split… or Join…. A work's are placed all together or not at all.
- A work or a movement is sent back by dragging or Move to…. That's amber, however much waiting it saves.
- The best move, Alt+↑ and Alt+↓ neither take from there nor send there.
- While anything is there, the masthead and the call sheet say how much, on paper too. The masthead's total isn't green then, or during a drag that adds calls.
- No part in a session may be longer than 90 minutes. A move, split or join that would make one is refused with the reason.
- For a row that has such a part, Move to… gives that reason once, and offers Split… in place of the sessions. For a work, that splits its movement with the most minutes to place.

## Limits

- Alt+↑ and Alt+↓ stop at a place that's refused, and give the reason. So if an evening has 70, 30 and 25 minutes, the first can be dragged to the end but can't step there, since the middle needs a second break. The keys have to go round by another session.
- The page stands still while it looks for the best move, which is meant for weeks of up to about 40 parts. That took 0.3 seconds for the sample in 40 parts, 0.6 for 40 works crowded into two sessions, and 3.4 for 162 parts. Longer hours make room for far more, and 360 parts took 74 seconds. It gives no warning first.
- A version of the page from before Hours… drops the hours if it saves the week, and can't read a week that overruns the usual ones. So reload any tab that's been left open since then.
- At the usual font, the call sheet fits one A4 page, with room for the soloist's name to take about eight lines.

## What's proved, and what's only tested

The proofs are about the functions in site/src/rules, apart from the last in the table, and their files are named below. A *part* is some or all of a movement's minutes, in one session.

These gaps apply to every rule:

- **The page itself is only tested,** in a browser, apart from its asking before it erases. That includes which row, place or edit a click, key or drag stands for, which week and hours each view is given, Undo, Redo, Start over, the focus, and all that's drawn or printed.
- **Wording is only tested:** reasons, sentences, titles, colors, and how a time is written.
- **That a saved week comes back as it was is only tested,** as is opening an older version's. Each time one is read, it's checked against the rules under "Every week".
- **Some facts are taken as given:** who plays which instrument, the usual hours, the 90 and 15 minutes of the break rule, and that times run from 06:00 to 23:55 in steps of 5.
- **A proof says nothing if its function panics.** Changing the week or its hours, fitting it to an edited program, previews, a session's calls and the call sheet are proved never to. For the rest, such as the outline and the best move, that's only tested.

| Proved | Only tested |
|-|-|
| **Every week** (week.stet, bookings.stet) | |
| No session overruns, and the soloist is never called while away | |
| Sessions hold only the program's movements. Each movement's minutes in sessions, plus those not yet placed, are exactly what the program gives it | The rows under Not yet placed, their order and their total |
| Each session ends after it starts, within the allowed times. A day's two sessions are at least 30 minutes apart | |
| **Times and calls** (timetable.stet, calls.stet, program.stet, week.stet) | |
| Movements follow each other from the session's start, with no overlap, and no gap but the breaks. Breaks come just where the rule says | The break's own row, and a session's free minutes |
| Someone who doubles is needed if the movement has either of their instruments | |
| A call covers all that the person plays in the session, and begins and ends with something that they play. It's never outside the session's hours | |
| People wait only during movements that they sit out between two that they play. The total counts all of that waiting, once | |
| **Rearranging** (moves.stet, changes.stet, week.stet) | |
| Moving, splitting and joining never lose or add a minute, and disturb no other part | Which splits and joins are offered |
| A move takes all of a row's movements and no others, and puts them where it was aimed, in order. A move is ignored only if the row is there already | Where Alt+↑, Alt+↓ and a drop on a day or a session aim |
| Minutes that are split off or placed land where they were aimed. A join gives its minutes to the part that was chosen. Sending back takes out just the parts that were chosen | That Alt+↑ and Alt+↓ leave Not yet placed alone |
| A change is refused if it would overrun a session, need an absent soloist or make a part of over 90 minutes, and the reason is true. Any other is accepted, unless it's impossible, such as a join of two different movements. A refused change shifts nothing | |
| **Changing the hours** (week.stet, timetable.stet) | |
| New hours are accepted exactly if they keep the day's sessions 30 minutes apart and the session's rehearsal still fits. Refused ones change nothing, and the reason is true | Reading a typed time, and the count of breaks in the reason |
| The session's movements and breaks shift by just as much as its start. No other session's hours or times change, and nor does the running order or the program | |
| No move, split, join or edit changes the hours | |
| **Editing the program** (refit.stet, week.stet, program.stet, typed.stet) | |
| A cut comes first from what's not yet placed, and then from the latest parts. After that, just the parts that need an absent soloist are sent back. Every other part keeps its session, order and minutes | |
| Adding, changing or removing a work or a movement leaves the other movements as they were | Program order, New program, and a new movement's first instruments |
| A movement's minutes are accepted exactly if they're 5 to 300 in steps of 5, and its instruments if there's at least one | That a refused form changes nothing. A blank name is checked for on every save |
| **Previews and the best move** (forecast.stet, effect.stet, advice.stet) | |
| A preview has the running order that the change would make and its true difference in waiting, or else a true reason to refuse it | The session and start time that a drag's card, or the sentence after a change, gives for the row |
| The calls that a change adds and drops are exactly the call sheet's cells that change from Off and to Off | |
| The best move is allowed, saves waiting, and calls nobody to a session that they had off. No allowed move of a work or a movement saves more without adding a call. It's found whenever there is one | Ties |
| Move to… and Split… choose the allowed place in a session that leaves the least waiting | Ties, and the place that's chosen when all are refused |
| **What's listed** (call_groups.stet, call_sheet.stet, outline.stet) | |
| A session's calls list each person once, earliest first, with their own call, their waiting, and what they do in each movement | That people whose sessions are alike share one group |
| The call sheet has a line for each person, with each session's call or Off, and their playing and waiting for the week | Its headings, searching and sorting |
| The outline lists all that's rehearsed in each session, once and in order. A work's row covers a whole run of its movements | The order of days and sessions, and which row is under which |
| Each session, work and movement has a lamp for each person, with the minutes that they play and wait there. A day's lamps add up its sessions' | That each day has a row, and a row's totals |
| **Erasing** (site/src/app.stet) | |
| No click, key or task can run Start over or New program unless it has asked a question and been told yes. This rests on Stet's experimental model of a page | What the question says, that Erase does erase, and that another tab's change closes the question |

The rules are also compared with a plain, minute-by-minute model (model.tests), on weeks that random drops, steps, splits, joins, placings, sendings back, new hours and edits to the program have changed (gestures.tests). That covers each change or refusal, every row, lamp and break, the total waiting, the calls added and dropped, the groups and the call sheet. The best move and the best place are compared with a plain search.

## The code

site/src/rules has the rules, with no vars or views, and rules/proofs has the lemmas that their claims lean on. plan.stet and drag.stet have the state, and views/ draws it. The scripts in test/ drive Chromium themselves, for what a page test can't set: the browser's font size and forced colors, which are only emulated.

The page uses Stet's look, tree_view, sortable's `dragging`, data_table, undo, icons, dialog, menus, shortcuts, tabs, toasts and tooltips. It leaves out these:

- tree_view's `Movable` and sortable's lists, though it uses the pieces under them. `Movable` only reports the drop, so there could be no preview, and its locked rows take no others, as a session has to. Sortable's lists are flat.
- combobox's `MultiSelect`, for a movement's instruments. Most of the 30 are usually chosen, and checkboxes in score order show which are missing, as chips wouldn't.
- data_table, for the program, which is a list of works with their movements under them, in an order that mustn't be sorted.
- panes, since the inspector has a fixed width and goes under the outline on a phone.
