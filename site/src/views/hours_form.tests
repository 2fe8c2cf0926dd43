import test_tabs { BrowserTab, css, open_blank_tab, role }
import ../helpers {
  call_sheet, has_stored, hours, move_to, news, open_planner, order, press_keys, select, set_hours,
  store_week, total,
}
import ../rules/first_draft { first_draft }
import ../rules/week_hours { Hours, at }

with test_tabs

fn why_not(tab: BrowserTab) -> Text { tab.texts(css("dialog [role=alert]")).join("") }

test "Monday starts at 18:30, and Undo and Redo each take one step and select it" {
  set_time_limit(120s)
  tab = open_planner()
  set_hours(tab, "monday_evening", "18:30", "21:00")
  expect news(tab) == "Monday evening is now 18:30–21:00." and not tab.is_visible(css("dialog"))
  expect order(tab, 5).map(it => Text(it[..5])) == ["18:30", "19:00", "19:30", "20:10", "14:00"]
  expect tab.texts(css(".break .start"))[0] == "19:55"
  expect hours(tab, "monday_evening") == "18:30–21:00, 25 min free"
  expect tab.has_text(css(".calls li", showing: "Trombones"), "18:30–20:35")
  expect tab.texts(css(".scale span")) == ["18:30", "21:00"]
  expect tab.attribute(css(".calls li:first-child svg"), "viewBox") == "1110 0 150 1"
  expect total(tab) == "27 h 35 min"

  for (button, deed, span) in [
    ("Undo", "Undone", "19:00–21:30"), ("Redo", "Redone", "18:30–21:00"),
  ] {
    select(tab, "movement-10")
    tab.click(button)
    expect tab.texts(css("[aria-selected=true] .hours")) == [span] and tab.is_disabled(button)
    expect news(tab) == "{deed}: no change in waiting. Monday evening is now {span}."
  }
}

test "a later end changes no call, and makes room for a move" {
  set_time_limit(120s)
  tab = open_planner()
  before = call_sheet(tab)
  move_to(tab, "movement-15", "Monday evening")
  expect tab.has_text(css(".toast"), "Monday evening would run 15 min past 21:30")
  set_hours(tab, "monday_evening", "19:00", "22:00")
  expect hours(tab, "monday_evening") == "19:00–22:00, 55 min free" and call_sheet(tab) == before
  move_to(tab, "movement-15", "Monday evening")
  expect news(tab)
    == "Moved Brahms I. Un poco sostenuto to Monday evening at 21:05: no change in waiting, 36 calls dropped."
  expect hours(tab, "monday_evening") == "19:00–22:00, 15 min free"
}

test "Friday's new calls are on the sheet, on paper, in a second tab and after a reload" {
  set_time_limit(120s)
  (first, second) = (open_planner(), open_planner())
  set_hours(first, "friday_morning", "09:30", "13:00")
  for (tab, reloads) in [(first, false), (second, false), (first, true)] {
    if reloads { tab.reload() }
    expect hours(tab, "friday_morning") == "09:30–13:00, 100 min free"
    tab.click("Call sheet")
    for is_printing in [true, false] {
      tab.set_printing(is_printing)
      names = tab.texts(css("tbody td:first-child"))
      fridays = tab.texts(css("tbody td:nth-child(8)"))
      expect (names[22], fridays[22]) == ("Mira Castellan", "10:10–10:40")
      expect names[15] == "Ingrid Solheim" and fridays[15..18].all(it => it == "10:55–11:20")
    }
  }
}

test "an earlier end keeps the calls, and saving the same hours is no step" {
  set_time_limit(120s)
  tab = open_planner()
  for _ in 0..2 { set_hours(tab, "thursday_evening", "19:00", "20:00") }
  expect hours(tab, "thursday_evening") == "19:00–20:00, 20 min free"
  expect tab.texts(css(".calls strong")) == ["19:00–19:40", "Not called"]
  move_to(tab, "movement-6", "Thursday evening")
  expect tab.has_text(css(".toast"), "Thursday evening would run 5 min past 20:00.")
  tab.click("Undo")
  expect hours(tab, "thursday_evening") == "19:00–21:30, 110 min free" and tab.is_disabled("Undo")
}

test "bad hours are refused with the reason, and change nothing" {
  set_time_limit(120s)
  tab = open_planner()
  limits = "has to be a time from 06:00 to 23:55, in steps of 5 minutes."
  gap = "and a day's second session has to start at least 30 minutes after its first ends."
  for (session, start, end, why) in [
    ("monday_evening", "18:32", "21:30", "The start {limits}"),
    ("monday_evening", "05:55", "21:30", "The start {limits}"),
    ("monday_evening", "", "21:30", "The start {limits}"),
    ("monday_evening", "19:00", "24:00", "The end {limits}"),
    (
      "monday_evening",
      "19:00",
      "21:00",
      "Monday evening would run 5 min past 21:00, counting 1 break.",
    ),
    ("tuesday_afternoon", "14:00", "18:35", "Tuesday evening is 19:00–21:30, {gap}"),
    ("tuesday_evening", "16:55", "21:30", "Tuesday afternoon is 14:00–16:30, {gap}"),
  ] {
    set_hours(tab, session, start, end)
    expect why_not(tab) == why
    tab.click("Cancel")
    expect tab.is_disabled("Undo") and tab.stored(:unsent, "week") is none
  }
}

test "a day's sessions can be just 30 minutes apart" {
  set_time_limit(120s)
  tab = open_planner()
  set_hours(tab, "tuesday_afternoon", "14:00", "18:30")
  expect hours(tab, "tuesday_afternoon") == "14:00–18:30, 145 min free"
  tab.click("Undo")
  set_hours(tab, "tuesday_evening", "17:00", "21:30")
  expect hours(tab, "tuesday_evening") == "17:00–21:30, 155 min free"
  expect hours(tab, "tuesday_afternoon") == "14:00–16:30, 25 min free"
}

test "New program keeps the hours, and Start over brings back the usual ones" {
  set_time_limit(120s)
  tab = open_planner()
  draft = order(tab, 19)
  set_hours(tab, "monday_evening", "18:30", "21:00")
  for button in ["Program", "New program", "Erase", "Running order"] { tab.click(button) }
  expect hours(tab, "monday_evening") == "18:30–21:00, 150 min free"
  for end in ["21:00", "18:30"] {
    set_hours(tab, "monday_evening", "21:00", end)
    expect why_not(tab) == "The end has to be after the start."
    tab.press("escape")
  }

  helpers.erase(tab, "Start over")
  expect hours(tab, "monday_evening") == "19:00–21:30, 25 min free" and order(tab, 19) == draft
}

test "the keys alone change the hours, and no shortcut acts behind the form" {
  set_time_limit(120s)
  tab = open_planner()
  tab.press_in(css("[role=tree]"), "home")
  tab.press("alt+h")
  expect tab.has_text(css(".toast"), "Only a session has hours.")
  press_keys(tab, "down alt+h alt+b 1 8 3 0 tab 2 1 0 0 enter")
  expect hours(tab, "monday_evening") == "18:30–21:00, 25 min free"
  expect total(tab) == "27 h 35 min" and tab.is_focused(css("[role=tree]"))

  press_keys(tab, "tab enter")
  expect (tab.value(role(:field, "Start")), tab.value(role(:field, "End"))) == ("18:30", "21:00")
  tab.press("escape")
  expect tab.is_focused("Hours…")
}

test "on a phone, a finger and the number keys change the hours, and nothing is cut off" {
  set_time_limit(120s)
  tab = open_blank_tab()
  tab.add_touch_screen()
  tab.resize(320, 640)
  tab.visit("/")
  tab.tap(helpers.row("monday_evening", ".title"))
  tab.tap("Hours…")
  tab.type(role(:field, "End"), "2400")
  tab.tap("Save")
  expect not tab.overflows_horizontally(css("dialog"))
  for target in [css("dialog [role=alert]"), role(:button, "Save")] {
    box = tab.bounding_box(target)
    expect 0.0 <= box.y and box.y + box.height <= 640.0
  }

  tab.type(role(:field, "Start"), "600")
  tab.type(role(:field, "End"), "2355")
  tab.tap("Save")
  expect hours(tab, "monday_evening") == "06:00–23:55, 950 min free"
  expect not tab.overflows_horizontally(css("html, .board, .inspector, .what"))
}

test "hours that two tabs set at once can't bring a day's sessions too close" {
  set_time_limit(120s)
  tab = open_planner()
  select(tab, "tuesday_afternoon")
  tab.click("Hours…")
  tab.type(role(:field, "End"), "18:30")
  var theirs = first_draft()
  theirs.set_hours(:tuesday_evening, Hours { start: at(17, 0), end: at(21, 30) })

  // A tab that was asleep only finds out as it saves.
  is_heard = each(true, false)
  store_week(tab, theirs, is_heard: is_heard)
  if not is_heard {
    tab.click("Save")
    expect news(tab) == "The week was changed in another tab, so these hours weren't saved."
  }

  expect not tab.is_visible(css("dialog")) and tab.is_disabled("Undo")
  expect has_stored(tab, theirs)
}

test "the menus and the sentence after a join go by the new hours" {
  set_time_limit(120s)
  tab = open_planner()
  set_hours(tab, "friday_morning", "09:30", "13:00")
  select(tab, "movement-14")
  tab.click("Join…")
  tab.click(css("[role=menuitem]", showing: "Add to the 20 min on Friday morning at 09:30"))
  expect news(tab).starts_with("Joined Ravel V. The Fairy Garden on Friday morning at 09:30")
}
