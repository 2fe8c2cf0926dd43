# Rehearsal Order Planner

An orchestra's rehearsal week, as an outline of days, sessions, works and movements. Beside every row is a lamp for each of the 43 players, in score order: green for playing, amber for waiting, and unlit for not yet called or released. Rearrange the week to put out the amber, and see when everyone can go home.

It's a web page with no server, written in Stet. Stet's pages are experimental, and this one has only been tried in Chromium.

    stet run --watch    # serves it, and prints its address (needs Node 22.15 or later)
    stet test           # runs the tests, most of which need Chromium
    stet prove          # proves the claims
    stet release        # writes the site to site/dist

## Using it

| To | Do this | Or press |
|-|-|-|
| Move a movement or a whole work | Drag it, and its start, the total waiting and the calls are previewed. A finger rests on a row to lift it, and Escape cancels | Alt+↑, Alt+↓ |
| Send it to its best place in another session | Move to… | Alt+M |
| Share a movement's time between sessions, in steps of 5 minutes | Split… | Alt+S |
| Put two of its parts together again | Join… | Alt+J |
| Make the one move that saves the most waiting | Make the best move | Alt+B |
| Take back a change | Undo | Ctrl+Z or ⌘Z |
| Search, sort or print everyone's calls | Call sheet | |

The week is kept in the browser. The program, roster and sessions are invented and fixed, as tables in site/src/rules, and the scorings are simplified.

## The rules

- In each session, a player is called for the first thing that they play, and released after the last. Everyone is free between a day's sessions.
- Waiting is the rehearsal time that someone sits out during a call. Totals add it up over everyone. A row that holds several movements shows a lamp in both colors for someone who plays and waits in it.
- Someone who doubles, such as on flute and piccolo, is one person with one lamp and one call.
- A 15-minute break comes before any movement that would take the playing past 90 minutes on end. It uses up the session's time, and isn't counted as waiting.
- Moving, splitting and joining never lose rehearsal minutes.
- A change that would overrun a session, or put the concerto where its soloist is away, is refused with the reason, and nothing shifts.
- A work's row stands over each run of its movements, so two runs that meet become one row. Days and sessions don't move.

## What's proved, and what's only tested

These are proved for every input, of the functions in site/src/rules:

- Every week gives each movement exactly its minutes, overruns no session, and has no concerto while the soloist is away. A saved week is checked against these as it's read (week.stet).
- No move, split or join changes any movement's total minutes (changes.stet).
- Once a change has been worked out, it's accepted exactly if it keeps those rules. A refused one leaves the week as it was. The overrun or the absence that the check finds is real (week.stet).
- A player's call covers everything that they play in a session, and begins and ends with something that they play. They wait just during what they sit out between two entries (calls.stet). No call is outside a session's hours, and the soloist isn't called while she's away (week.stet).
- A movement needs a person exactly if it has either of their parts (program.stet), and a session's attendance has each person once (calls.stet).
- Movements follow each other with no gap or overlap apart from the breaks, which come just where the rule says (timetable.stet).

The rest is only tested: that a move, split or join does what was asked and lands where it was aimed, the outline's rows and lamps, the totals, the call sheet, the wording of reasons, the search for the best move, undo, saving, and all that's drawn. Sessions' lamps and calls are also compared with a minute-by-minute model, on randomly rearranged weeks.

## The code

site/src/rules has the rules, with no vars or views. plan.stet and drag.stet have the state, and views/ draws it.

The page uses Stet's look, tree_view, sortable's `dragging`, data_table, undo, icons, dialog, menus, shortcuts, tabs, toasts and tooltips. It leaves out these:

- tree_view's `Movable` and sortable's lists, though it uses the pieces under them. `Movable` only reports the drop, so there could be no preview, and its locked rows take no others, as a session has to. Sortable's lists are flat.
- panes, since the inspector has a fixed width and goes under the outline on a phone.
