// What a tab does when another one changes the week.
import test_tabs { css, role }
import ./helpers { has_stored, open_planner, press_keys, store_week, total }
import ./rules/changes { Place }
import ./rules/first_draft { first_draft }

with test_tabs

test "two tabs work on one week, and neither can undo the other's change" {
  set_time_limit(120s)
  first = open_planner()
  second = open_planner()
  first.click("Earlier")
  first.click("Split…")
  expect first.is_visible(role(:dialog))
  second.click("Earlier")
  expect total(first) == "24 h" and total(second) == "24 h"
  expect not first.is_visible(role(:dialog)) and first.is_disabled("Undo")
}

test "Undo keeps a change that another tab made while this one was asleep" {
  tab = open_planner()
  tab.click("Earlier")
  var theirs = first_draft()
  theirs.apply(:move([6], Place { session: :tuesday_afternoon, before: none }))
  store_week(tab, theirs, is_heard: false)

  tab.click("Undo")
  expect helpers.news(tab) == "The week was changed in another tab, or restored after a crash."
  tab.reload()
  expect total(tab) == "18 h 50 min"
}

test "whatever is done in a tab that slept, undoing it all leaves the other tab's week" {
  set_time_limit(180s)
  tab = open_planner()
  press_keys(tab, "alt+up alt+up ctrl+z")

  // Each has the keys that are pressed before the sleep, and the control that's used after it.
  (keys, control) = each(
    ("", role(:button, "Undo")),
    ("", role(:button, "Redo")),
    ("", role(:button, "Start over")),
    ("", role(:button, "Earlier")),
    ("", role(:button, "Make the best move")),
    ("alt+m", css("[role=menuitem]", showing: "Friday")),
    ("alt+j", css("[role=menuitem]", showing: "Monday")),
    ("alt+s tab space", role(:button, "Split")),
  )
  press_keys(tab, keys)
  var theirs = first_draft()
  theirs.apply(:join(19, 1))
  store_week(tab, theirs, is_heard: false)

  tab.click(control)
  if control == role(:button, "Start over") { tab.click("Erase") }
  while tab.is_enabled("Undo") { tab.click("Undo") }
  expect has_stored(tab, theirs)
}

test "a row that another tab sent back while this one was asleep isn't moved" {
  tab = open_planner()
  var theirs = first_draft()
  theirs.apply(:send_back([4]))
  store_week(tab, theirs, is_heard: false)
  tab.click("Earlier")
  expect tab.has_text(css(".toast"), "That doesn't fit the week as it is now.")
  expect has_stored(tab, theirs)
}

test "in a tab that slept, any other save calls off a split or new hours, but only a change calls off an erasure" {
  set_time_limit(120s)
  changed = "The week was changed in another tab"
  (id, keys, button, is_same_week, sentence) = each(
    ("movement-4", "alt+s tab space", "Split", true, "{changed}, or restored after a crash."),
    ("movement-4", "alt+s tab space", "Split", false, "{changed}, or restored after a crash."),
    ("monday_evening", "alt+h 1 8 3 0", "Save", true, "{changed}, so these hours weren't saved."),
    ("", "", "Erase", true, "Began a new program: 27 h 35 min less waiting, 229 calls dropped."),
    ("", "", "Erase", false, "{changed}, so nothing was erased."),
  )
  tab = open_planner()
  if button == "Erase" {
    for it in ["Program", "New program"] { tab.click(it) }
  } else {
    helpers.select(tab, id)
    press_keys(tab, keys)
  }

  var theirs = first_draft()
  if not is_same_week { theirs.apply(:send_back([6])) }
  store_week(tab, theirs, is_heard: false)
  tab.click(button)
  expect helpers.news(tab) == sentence and not tab.is_visible(css("dialog, .toast"))
  expect has_stored(tab, theirs) == sentence.starts_with(changed)
}
