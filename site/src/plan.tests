import json
import test_tabs { css }
import ./helpers { open_planner, total }
import ./rules/changes { Place }
import ./rules/first_draft { first_draft }
import ./rules/saved_week { week_without_hours, week_without_program }

with test_tabs

test "the week is kept after a reload" {
  tab = open_planner()
  expect helpers.news(tab).starts_with("The trombones")
  tab.click("Earlier")
  tab.reload()
  expect helpers.news(tab) == ""
  expect total(tab) == "25 h 30 min"
}

// A browser that's killed can lose a minute of what was saved in any other area.
test "the week is saved where it outlasts a crash of the browser" {
  tab = open_planner()
  tab.click("Earlier")
  expect tab.stored_keys(:unsent).has("week")
}

test "planning goes on from a week that an earlier version saved" {
  var older = first_draft()
  older.apply(:move([6], Place { session: :tuesday_afternoon, before: none }))
  tab = open_planner()
  tab.store(:local, "week", json.encode(older))
  tab.reload()
  expect total(tab) == "18 h 50 min"

  (button, expected) = each(("Earlier", "16 h 45 min"), ("Start over", "27 h 35 min"))
  if button == "Start over" { helpers.erase(tab, button) } else { tab.click(button) }
  tab.reload()
  expect total(tab) == expected
}

test "planning goes on from a week that was saved without a program" {
  tab = open_planner()
  tab.store(each(:unsent, :local), "week", week_without_program)
  tab.reload()
  expect total(tab) == "22 h 35 min" and not tab.is_visible(css(".alert"))
  tab.click("Earlier")
  tab.reload()
  expect total(tab) == "20 h 30 min"
}

test "a week that was saved without hours has the usual ones" {
  tab = open_planner()
  tab.store(:unsent, "week", week_without_hours)
  tab.reload()
  expect helpers.order(tab, 3)[2] == "20:00 IV. Finale" and not tab.is_visible(css(".alert"))
  expect tab.texts(css(".hours")).join(" ")
    == "19:00–21:30 14:00–16:30 19:00–21:30 14:00–16:30 19:00–21:30 10:00–13:00"
}

test "the outline goes by the hours that were saved, until Start over" {
  tab = open_planner()
  tab.store(:unsent, "week", json.encode(first_draft()).replace(`"start":600`, `"start":570`))
  expect helpers.order(tab, 16)[15] == "09:30 V. The Fairy Garden"
  helpers.erase(tab, "Start over")
  expect helpers.order(tab, 16)[15] == "10:00 V. The Fairy Garden"
}

test "a saved week that has more minutes than its program is set aside, and the page says so" {
  tab = open_planner()
  damaged = json.encode(first_draft()).replace(`"minutes":15,"session"`, `"minutes":20,"session"`)
  tab.store(each(:unsent, :local), "week", damaged)
  tab.reload()
  expect tab.is_visible("The saved week couldn't be read, so this is the first draft.")
  expect total(tab) == "27 h 35 min"
  tab.click("Earlier")
  expect not tab.is_visible(css(".alert"))
}

test "planning goes on when the browser can't save" {
  tab = open_planner()
  tab.set_storage_full(each(true, false))
  tab.click("Earlier")
  tab.set_storage_full(true)
  tab.click("Earlier")
  expect total(tab) == "24 h"
  tab.click("Undo")
  expect total(tab) == "25 h 30 min"
}
