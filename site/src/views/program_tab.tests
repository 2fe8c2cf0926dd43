import test_tabs { css }
import ../helpers {
  has_stored, news, open_planner, open_program, order, press_keys, store_week, total,
}
import ../rules/edits { Edit }
import ../rules/first_draft { first_draft }
import ../rules/sample { Sample }

with test_tabs

test "the program lists each work's movements, and the keys don't move a row that it hides" {
  tab = open_program()
  expect tab.is_visible("4 works · 545 min to rehearse")
  expect tab.texts(css(".work h2"))[..2]
    == ["Strauss Serenade for 13 Winds", "Ravel Mother Goose Suite"]
  expect tab.texts(css(".work :is(strong, small, .length)"))[3..6] == [
    "I. Pavane",
    "15 min",
    "Flute 1, Flute 2, Oboe 1, English horn, Clarinet 1, Horn 1, Harp, Strings",
  ]
  tab.press("alt+up")
  expect tab.is_disabled("Undo")
}

test "removing a movement removes all its parts, and Undo selects the last of them" {
  tab = open_program()
  tab.press_in("Remove IV. Finale", "enter")
  expect tab.is_focused(css(".work", showing: "Brahms"))
  tab.click("Running order")
  expect tab.count(css("[data-level=movement]")) == 16
  tab.click("Undo")
  expect helpers.selection(tab) == "11:25 IV. Finale" and tab.is_disabled("Start over")
}

test "a work is removed, then all of them, and two Undos bring back the first draft" {
  set_time_limit(120s)
  tab = open_planner()
  before = order(tab, 19)
  tab.click("Program")
  tab.click("Remove Ravel Mother Goose Suite")
  expect news(tab) == "Removed Ravel Mother Goose Suite: 18 h less waiting, 31 calls dropped."
  tab.press_in("New program", "enter")
  tab.press_in("Erase", "enter")
  expect tab.has_text(css(".empty"), "Choose Add a work")
  expect tab.is_focused(css("[role=tab]", text: "Program"))

  tab.click("Call sheet")
  expect tab.count(css("td", text: "Off")) == 43 * 6
  tab.click("Running order")
  expect tab.has_text(css(".alert"), "open the Program tab and choose Add a work")
  expect tab.texts(css("[data-level=session] .minutes"))
    == [150, 150, 150, 150, 150, 180].map(free => "{free} min free")
  press_keys(tab, "alt+b ctrl+z ctrl+z")
  expect order(tab, 19) == before and tab.is_disabled("Start over") and tab.is_disabled("Undo")
}

test "the program is the same in every tab, and Start over brings back the sample" {
  set_time_limit(120s)
  (first, second) = (open_program(), open_program())
  helpers.erase(first, "New program")
  expect second.count(css(".work")) == 0
  helpers.erase(second, "Start over")
  expect first.count(css(".work")) == 4
    and total(first) == "27 h 35 min"
    and first.is_disabled("Undo")
}

test "a tab that slept keeps another tab's moves, and makes no edit over another's" {
  set_time_limit(120s)
  tab = open_program()
  var theirs = first_draft()
  theirs.apply(:send_back([6]))
  store_week(tab, theirs, is_heard: false)
  tab.click("Remove III. Rondo")
  expect news(tab).starts_with("Removed Beethoven") and tab.is_visible("25 min not yet placed")

  _ = theirs.adopt(Edit.remove_movement(Sample.ravel_2.movement()).applied_to(theirs.program))
  store_week(tab, theirs, is_heard: false)
  tab.click("Remove I. Pavane")
  expect news(tab) == "The program was changed in another tab, so this edit wasn't made."
  expect has_stored(tab, theirs) and tab.is_disabled("Undo")
}
