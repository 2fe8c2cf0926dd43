import json
import test_tabs { css, role, wait }
import ./helpers { has_stored, open_planner, press_keys, store_week, total }
import ./rules/calendar { Session }
import ./rules/changes { Place }
import ./rules/first_draft { first_draft, sample_week }
import ./rules/sample { Sample }
import ./rules/saved_week { week_without_hours, week_without_program }
import ./rules/timetable { Minutes }

with test_tabs

test "the week is kept after a reload" {
  tab = open_planner()
  expect helpers.news(tab).starts_with("The trombones")
  tab.click("Earlier")
  tab.reload()
  expect helpers.news(tab) == ""
  expect total(tab) == "25 h 30 min"
}

// A browser that's killed can lose a minute of what was saved in any other area.
test "the week is saved where it outlasts a crash of the browser" {
  tab = open_planner()
  tab.click("Earlier")
  expect tab.stored_keys(:unsent).has("week")
}

test "planning goes on from a week that an earlier version saved" {
  var older = first_draft()
  older.apply(:move([6], Place { session: :tuesday_afternoon, before: none }))
  tab = open_planner()
  tab.store(:local, "week", json.encode(older))
  tab.reload()
  expect total(tab) == "18 h 50 min"

  (button, expected) = each(("Earlier", "16 h 45 min"), ("Start over", "27 h 35 min"))
  if button == "Start over" { helpers.erase(tab, button) } else { tab.click(button) }
  tab.reload()
  expect total(tab) == expected
}

test "planning goes on from a week that was saved without a program" {
  tab = open_planner()
  tab.store(each(:unsent, :local), "week", week_without_program)
  tab.reload()
  expect total(tab) == "22 h 35 min" and not tab.is_visible(css(".alert"))
  tab.click("Earlier")
  tab.reload()
  expect total(tab) == "20 h 30 min"
}

test "a week that was saved without hours has the usual ones" {
  tab = open_planner()
  tab.store(:unsent, "week", week_without_hours)
  tab.reload()
  expect helpers.order(tab, 3)[2] == "20:00 IV. Finale" and not tab.is_visible(css(".alert"))
  expect tab.texts(css(".hours")).join(" ")
    == "19:00–21:30 14:00–16:30 19:00–21:30 14:00–16:30 19:00–21:30 10:00–13:00"
}

test "the outline goes by the hours that were saved, until Start over" {
  tab = open_planner()
  tab.store(:unsent, "week", json.encode(first_draft()).replace(`"start":600`, `"start":570`))
  expect helpers.order(tab, 16)[15] == "09:30 V. The Fairy Garden"
  helpers.erase(tab, "Start over")
  expect helpers.order(tab, 16)[15] == "10:00 V. The Fairy Garden"
}

test "starting over can be undone" {
  tab = open_planner()
  expect tab.is_disabled("Start over")
  tab.click("Earlier")
  helpers.erase(tab, "Start over")
  expect total(tab) == "27 h 35 min"
  tab.click("Undo")
  tab.reload()
  expect total(tab) == "25 h 30 min"
}

test "there's nothing to start over after a row goes away and comes back" {
  tab = open_planner()
  tab.click("Later")
  expect tab.is_enabled("Start over")
  tab.click("Earlier")
  expect tab.is_disabled("Start over")
}

test "two tabs work on one week, and neither can undo the other's change" {
  set_time_limit(120s)
  first = open_planner()
  second = open_planner()
  first.click("Earlier")
  first.click("Split…")
  expect first.is_visible(role(:dialog))
  second.click("Earlier")
  expect total(first) == "24 h" and total(second) == "24 h"
  expect not first.is_visible(role(:dialog)) and first.is_disabled("Undo")
}

test "Undo keeps a change that another tab made while this one was asleep" {
  tab = open_planner()
  tab.click("Earlier")
  var theirs = first_draft()
  theirs.apply(:move([6], Place { session: :tuesday_afternoon, before: none }))
  store_week(tab, theirs, is_heard: false)

  tab.click("Undo")
  expect helpers.news(tab) == "The week was changed in another tab, or restored after a crash."
  tab.reload()
  expect total(tab) == "18 h 50 min"
}

test "whatever is done in a tab that slept, undoing it all leaves the other tab's week" {
  set_time_limit(180s)
  tab = open_planner()
  press_keys(tab, "alt+up alt+up ctrl+z")

  // Each has the keys that are pressed before the sleep, and the control that's used after it.
  (keys, control) = each(
    ("", role(:button, "Undo")),
    ("", role(:button, "Redo")),
    ("", role(:button, "Start over")),
    ("", role(:button, "Earlier")),
    ("", role(:button, "Make the best move")),
    ("alt+m", css("[role=menuitem]", showing: "Friday")),
    ("alt+j", css("[role=menuitem]", showing: "Monday")),
    ("alt+s tab space", role(:button, "Split")),
  )
  press_keys(tab, keys)
  var theirs = first_draft()
  theirs.apply(:join(19, 1))
  store_week(tab, theirs, is_heard: false)

  tab.click(control)
  if control == role(:button, "Start over") { tab.click("Erase") }
  while tab.is_enabled("Undo") { tab.click("Undo") }
  expect has_stored(tab, theirs)
}

test "a row that another tab sent back while this one was asleep isn't moved" {
  tab = open_planner()
  var theirs = first_draft()
  theirs.apply(:send_back([4]))
  store_week(tab, theirs, is_heard: false)
  tab.click("Earlier")
  expect tab.has_text(css(".toast"), "That doesn't fit the week as it is now.")
  expect has_stored(tab, theirs)
}

test "a saved week that has more minutes than its program is set aside, and the page says so" {
  tab = open_planner()
  damaged = json.encode(first_draft()).replace(`"minutes":15,"session"`, `"minutes":20,"session"`)
  tab.store(each(:unsent, :local), "week", damaged)
  tab.reload()
  expect tab.is_visible("The saved week couldn't be read, so this is the first draft.")
  expect total(tab) == "27 h 35 min"
  tab.click("Earlier")
  expect not tab.is_visible(css(".alert"))
}

test "planning goes on when the browser can't save" {
  tab = open_planner()
  tab.set_storage_full(each(true, false))
  tab.click("Earlier")
  tab.set_storage_full(true)
  tab.click("Earlier")
  expect total(tab) == "24 h"
  tab.click("Undo")
  expect total(tab) == "25 h 30 min"
}

test "the best move lets the strings go before the serenade" {
  tab = open_planner()
  tab.click("Make the best move")
  expect total(tab) == "18 h 50 min"
  expect helpers.order(tab, 8)[7] == "15:40 Andante"
}

test "seven best moves leave nobody waiting, and the harp still has Monday off" {
  set_time_limit(120s)
  tab = open_planner()
  for _ in 0..6 { tab.press("alt+b") }
  expect total(tab) == "30 min"
  tab.press("alt+b")
  expect helpers.news(tab)
    == "Moved Ravel Mother Goose Suite to Thursday afternoon at 14:45: 30 min less waiting, 3 calls dropped."
  expect total(tab) == "Nobody waits"
  tab.click("Call sheet")
  tab.type(css(".call-sheet input"), "harp")
  wait(1s)
  expect tab.texts(css("tbody td"))[1..3] == ["Harp", "Off"]
}

table crowded_order(session: Session) -> List<(Sample, Minutes)> {
  :monday_evening     => [(:ravel_2, 25), (:brahms_3, 25), (:ravel_3, 45), (:ravel_1, 15)]
  :tuesday_afternoon  => []
  :tuesday_evening    => [(:brahms_1, 30), (:strauss, 20)]
  :thursday_afternoon => [(:brahms_4, 25), (:brahms_1, 40), (:beethoven_3, 45)]
  :thursday_evening   => [(:brahms_4, 30), (:brahms_2, 30), (:ravel_4, 30), (:ravel_5, 20), (:ravel_5, 15)]
  :friday_morning     => [(:beethoven_2, 30), (:beethoven_1, 40), (:beethoven_1, 30), (:brahms_4, 25), (:strauss, 25)]
}

test "the best move doesn't call people to an empty afternoon to save 30 minutes" {
  crowded = sample_week(crowded_order)
  tab = open_planner()
  store_week(tab, crowded)
  tab.reload()
  expect total(tab) == "30 min"
  tab.click("Make the best move")
  expect helpers.news(tab) == "No single move would cut the waiting without adding a call."
  expect has_stored(tab, crowded) and tab.is_disabled("Undo")
}

test "the best move keeps a session off that another tab gave while this one was asleep" {
  // The first draft's best move would bring the Strauss back to Tuesday, and three people with it.
  tab = open_planner()
  var theirs = first_draft()
  theirs.apply(:move([6], Place { session: :thursday_evening, before: none }))
  store_week(tab, theirs, is_heard: false)

  tab.click("Make the best move")
  ours = json.decode<Week>(tab.stored(:unsent, "week") else panic("nothing was saved"))
  made = Effect.between(theirs, ours)
  expect made.calls_added == 0 and made.waiting < 0
}

test "undo and redo retrace a move, a join and a best move, and pass over a refusal" {
  set_time_limit(120s)
  tab = open_planner()
  outline = css("[data-level=movement] .cells")
  var seen: List<List<Text>> = [tab.texts(outline)]
  for keys in ["alt+up", "alt+j enter", "alt+b"] {
    press_keys(tab, keys)
    expect not seen.has(tab.texts(outline))
    seen.push(tab.texts(outline))
  }

  helpers.select(tab, "movement-9")
  tab.press("alt+up")
  expect tab.has_text(css(".toast"), "who is away") and tab.texts(outline) == seen[3]

  for earlier in reverse seen[..3] {
    tab.click("Undo")
    expect tab.texts(outline) == earlier
  }

  expect tab.is_disabled("Undo")
  for later in seen[1..] {
    tab.click("Redo")
    expect tab.texts(outline) == later
  }

  expect tab.is_disabled("Redo")
}
