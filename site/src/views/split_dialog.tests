import test_tabs { BrowserTab, css, role }
import ../helpers { news, open_planner, press_keys, select }

with test_tabs

fn choose(tab: BrowserTab, minutes: Int, session: Str) {
  tab.type("Minutes to move", "{minutes}")
  tab.click(css("input[value={session}]"))
}

test "a split shares a movement's minutes between two sessions" {
  tab = open_planner()
  select(tab, "movement-2")
  tab.click("Split…")
  choose(tab, 25, "thursday_evening")
  expect tab.texts(css(".shares p")) == ["25 min to move", "5 min left on Monday evening"]
  tab.click("Split")
  expect tab.texts(helpers.row("movement-2", ".minutes")) == ["5 of 30 min"]
  expect tab.texts(helpers.row("movement-20", ".minutes")) == ["25 of 30 min"]
  expect news(tab).ends_with("Thursday evening at 19:40: 2 h 5 min less waiting.")

  select(tab, "movement-2")
  tab.press("alt+s")
  expect tab.has_text(css(".toast"), "This is too short to split.")
}

test "a split can only be made to a session that takes it" {
  tab = open_planner()
  select(tab, "movement-7")
  tab.press("alt+s")
  expect tab.is_disabled("Split")
  choose(tab, 25, "monday_evening")
  expect tab.is_enabled("Split")
  tab.type("Minutes to move", "30")
  expect tab.is_visible("Monday evening would run 5 min past 21:30, counting 1 break.")
  expect tab.is_disabled("Split")
}

test "a split that's left half done changes nothing, and is forgotten" {
  tab = open_planner()
  tab.press("alt+s")
  choose(tab, 20, "friday_morning")
  press_keys(tab, "alt+up escape")
  expect not tab.is_visible(role(:dialog)) and tab.is_disabled("Undo")
  tab.press("alt+s")
  expect tab.value("Minutes to move") == "10" and tab.is_disabled("Split")
}

test "a split goes to its best place, which needn't be the session's end" {
  // At any later place on Friday, someone would sit through Laideronnette, or wait for it.
  tab = open_planner()
  select(tab, "movement-7")
  tab.press("alt+s")
  choose(tab, 20, "friday_morning")
  tab.click("Split")
  expect news(tab)
    == "Split 20 min of Ravel III. Laideronnette off to Friday morning at 10:00: no change in waiting."
}

test "a session is only called full when its last minute is used" {
  tab = open_planner()
  (minutes, note) = each((20, "5 min free"), (25, "Full"))
  select(tab, "movement-7")
  tab.press("alt+s")
  choose(tab, minutes, "monday_evening")
  tab.click("Split")
  expect tab.texts(helpers.row("monday_evening", ".minutes")) == [note]
}

test "a split gives the calls that it adds, in the dialog and afterwards" {
  tab = open_planner()
  select(tab, "movement-1")
  tab.press("alt+s")
  choose(tab, 10, "thursday_afternoon")
  expect tab.texts(css("label:has(:checked) small")) == ["20 min more waiting, 5 calls added"]
  tab.click("Split")
  expect news(tab)
    == "Split 10 min of Brahms IV. Finale off to Thursday afternoon at 14:30: 20 min more waiting, 5 calls added."
}
