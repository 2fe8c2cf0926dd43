// Minutes that aren't yet placed, as they're met on the page.
import test_tabs { css }
import ./helpers { move_to, news, open_planner, order, select, total, unplaced }

with test_tabs

test "parts that are sent back stand in program order, with one row for each movement" {
  set_time_limit(120s)
  tab = open_planner()
  expect tab.texts(helpers.row("unplaced", ".minutes")) == ["Nothing"]
  for id in ["work-7", "movement-6", "movement-17"] { move_to(tab, id, "Not yet placed") }
  expect unplaced(tab) == [
    "Strauss Serenade for 13 Winds, 45 min",
    "Andante, 45 min",
    "Ravel Mother Goose Suite, 70 min",
    "II. Tom Thumb, 25 min",
    "III. Laideronnette, 45 min",
  ]
  expect tab.count(css("[data-row^=unplaced] :is(.start, .lamp:not([data-glow=unlit]))")) == 0

  move_to(tab, "unplaced-work-2", "Thursday evening")
  expect news(tab).starts_with("Moved Ravel Mother Goose Suite to Thursday evening at 19:40")
  expect order(tab, 14)[12..] == ["19:40 II. Tom Thumb", "20:20 III. Laideronnette"]
  expect unplaced(tab).size == 2
}

test "sending back is amber in the menu, and Undo and Redo select the row" {
  tab = open_planner()
  select(tab, "movement-6")
  tab.click("Move to…")
  tab.click(css(".choice:has([data-verdict=worse])", showing: "Not yet placed"))
  expect news(tab)
    == "Moved Strauss Andante to Not yet placed: 8 h 45 min less waiting, 3 calls dropped."
  tab.click("Undo")
  expect helpers.selection(tab) == "14:15 Andante" and unplaced(tab).is_empty()
  tab.click("Redo")
  expect helpers.selection(tab) == "Andante" and unplaced(tab)[1] == "Andante, 25 of 45 min"
}

test "the arrows and the best move leave what's not yet placed, and the page says how much" {
  set_time_limit(120s)
  tab = open_planner()
  move_to(tab, "movement-6", "Not yet placed")
  for key in ["alt+up", "alt+down"] {
    tab.press_in(css("[role=tree]"), key)
    expect tab.has_text(css(".toast"), "This isn't yet placed")
    tab.click("Dismiss")
  }

  for _ in 0..6 { tab.press("alt+b") }
  expect total(tab) == "Nobody waits" and unplaced(tab)[1..] == ["Andante, 25 of 45 min"]
  expect tab.texts(css(".masthead .unplaced")) == ["25 min not yet placed"]
  expect not tab.is_visible(css(".total.nobody"))

  tab.click("Call sheet")
  for is_printing in [true, false] {
    tab.set_printing(is_printing)
    expect tab.is_visible(css(".call-sheet .unplaced", text: "25 min not yet placed"))
  }

  tab.click("Running order")
  move_to(tab, "movement-17", "Not yet placed")
  expect unplaced(tab)[1..] == ["Andante, 45 min"]
  helpers.erase(tab, "Start over")
  expect not tab.is_visible(css(".unplaced"))
}

test "minutes not yet placed can be split off to any session, and the rest joined to a part" {
  tab = open_planner()
  move_to(tab, "movement-7", "Not yet placed")
  expect tab.is_disabled("Join…")
  tab.click("Split…")
  expect tab.texts(css(".shares p")) == ["20 min to move", "25 min left to place"]
  expect tab.count(css("dialog input[type=radio]")) == 6
  tab.click(css("input[value=friday_morning]"))
  tab.click("Split")
  expect news(tab)
    == "Split 20 min of Ravel III. Laideronnette off to Friday morning at 10:00: no change in waiting."
  expect unplaced(tab)[1] == "III. Laideronnette, 25 of 45 min"
  tab.press("alt+j")
  expect tab.has_text(css(".toast"), "This movement has no other part in a session.")

  select(tab, "unplaced-movement-4")
  tab.click("Join…")
  tab.click(css("[role=menuitem]", showing: "Add to the 20 min on Friday morning"))
  expect tab.texts(css("[aria-selected=true] .minutes")) == ["45 min"] and unplaced(tab).is_empty()
}

test "a work's minutes are placed all together or not at all" {
  tab = open_planner()
  move_to(tab, "work-7", "Not yet placed")
  expect news(tab)
    == "Moved Ravel Mother Goose Suite to Not yet placed: 8 h 45 min less waiting, 2 calls dropped."

  // Tom Thumb alone would fit.
  move_to(tab, "unplaced-work-2", "Thursday afternoon")
  expect tab.has_text(
    css(".toast"),
    "Thursday afternoon would run 25 min past 16:30, counting 1 break.",
  )
  expect unplaced(tab)[1..] == ["II. Tom Thumb, 25 min", "III. Laideronnette, 45 min"]
  expect tab.texts(css(".masthead .unplaced")) == ["1 h 10 min not yet placed"]
}

test "the empty heading calls nobody, and has no hours and can't be moved" {
  tab = open_planner()
  select(tab, "unplaced")
  expect tab.texts(css(".selection p")) == ["0 min in no session · nobody called"]
  for (key, why) in [
    ("alt+h", "Only a session has hours."),
    ("alt+m", "A day or a session can't be moved."),
  ] {
    tab.press(key)
    expect tab.count(css(".toast"), showing: "{why} Nothing was moved.") == 1
  }
}
