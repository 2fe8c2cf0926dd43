import test_tabs { css, wait }
import ./helpers { news, open_planner, order, press_keys, select, total }

with test_tabs

test "the keys take a movement up the evening, and the trombones stop waiting" {
  tab = open_planner()
  select(tab, "movement-3")
  press_keys(tab, "down alt+up")
  expect news(tab) == "Moved Brahms IV. Finale to Monday evening at 20:00: 2 h 5 min less waiting."
  tab.press("alt+up")
  expect order(tab, 4) == [
    "19:00 IV. Finale",
    "19:30 IV. Finale",
    "19:55 II. Andante sostenuto",
    "20:40 III. Un poco allegretto",
  ]

  // Only two horns still wait on Monday, for 30 minutes each.
  expect total(tab) == "24 h"
}

test "a work steps past a whole work, and joins up with the rest of itself" {
  tab = open_planner()
  select(tab, "work-7")
  tab.press("alt+up")
  expect order(tab, 8)[4..]
    == ["14:00 I. Pavane", "14:15 III. Laideronnette", "15:00 II. Tom Thumb", "15:40 Andante"]
  expect tab.texts(css("[aria-selected=true] .minutes")) == ["85 min"]
}

test "a step crosses into the next session, and back" {
  tab = open_planner()
  before = order(tab, 19)
  select(tab, "movement-5")
  tab.press("alt+up")
  expect order(tab, 6)[4..] == ["21:05 I. Pavane", "14:00 Andante"]
  tab.press("alt+down")
  expect order(tab, 19) == before
}

test "a session's only movement steps to the end of the session before" {
  tab = open_planner()
  select(tab, "movement-15")
  tab.press("alt+up")
  expect news(tab).starts_with("Moved Brahms I. Un poco sostenuto to Thursday afternoon at 15:45")
  expect tab.texts(helpers.row("movement-15", ".start")) == ["15:45"]
}

test "a step that's refused gives the reason once, and nothing shifts" {
  set_time_limit(120s)
  tab = open_planner()
  before = order(tab, 19)
  (id, key, why) = each(
    (
      "movement-9",
      "alt+up",
      "The concerto needs Mira Castellan, who is away on Tuesday afternoon.",
    ),
    ("work-1", "alt+down", "Tuesday afternoon would run 1 h 40 min past 16:30, counting 2 breaks."),
    ("movement-1", "alt+up", "The week has no earlier place."),
    ("movement-19", "alt+down", "The week has no later place."),
    ("monday", "alt+down", "Days and sessions stay as they're booked."),
  )
  select(tab, id)
  tab.press(key)
  tab.press(key)
  expect tab.count(css(".toast")) == 1
  expect tab.has_text(css(".toast"), "{why} Nothing was moved.")
  expect order(tab, 19) == before and tab.is_disabled("Undo")
}

test "a refusal gives its reason again after the first was dismissed" {
  tab = open_planner()
  select(tab, "movement-9")
  tab.click("Earlier")
  tab.click("Dismiss")
  tab.click("Earlier")
  expect tab.count(css(".toast"), showing: "who is away on Tuesday afternoon") == 1
}

test "whatever came before a refusal, the page gives just its reason" {
  set_time_limit(120s)
  tab = open_planner()
  tab.set_frame_rate(4)
  tab.press("alt+up")
  select(tab, "movement-9")
  tab.press("alt+up")
  match each("dismissal", "pause", "long pause", "moves", "other reason") {
    "dismissal" => tab.click("Dismiss")
    "pause" => wait(4s)
    "long pause" => wait(8s)
    "moves" => press_keys(tab, "alt+down alt+up")
    else => {
      select(tab, "movement-1")
      tab.press("alt+up")
      select(tab, "movement-9")
    }
  }

  tab.press("alt+up")
  wait(1s)
  expect tab.count(css(".toast")) == 1 and news(tab) == ""
  expect tab.has_text(css(".toast"), "who is away on Tuesday afternoon")
}

test "a row that steps into a folded session stays in sight, and selected" {
  tab = open_planner()
  tab.click(helpers.row("tuesday_afternoon", ".tree-arrow"))
  select(tab, "movement-4")
  tab.press("alt+down")
  expect tab.texts(css("[aria-selected=true] .start")) == ["14:00"]
  tab.press("alt+down")
  expect news(tab).starts_with("Moved Brahms IV. Finale to Tuesday afternoon at 14:15")
}

test "Alt+M, Alt+S and Alt+J say why they don't apply to a row, and nothing shifts" {
  set_time_limit(120s)
  tab = open_planner()
  before = order(tab, 19)
  for (id, key, why) in [
    ("monday_evening", "alt+m", "A day or a session can't be moved."),
    ("work-1", "alt+s", "Only a movement can be split."),
    ("work-1", "alt+j", "Only a movement can be joined."),
    ("movement-5", "alt+j", "This movement has no other part."),
  ] {
    select(tab, id)
    tab.press(key)
    expect tab.count(css(".toast"), showing: "{why} Nothing was moved.") == 1
    expect order(tab, 19) == before and tab.is_disabled("Undo")
  }
}

test "on any kind of row, each key for a row either acts, asks or gives a reason" {
  set_time_limit(180s)
  tab = open_planner()
  id = each("tuesday", "tuesday_afternoon", "work-7", "movement-5", "movement-14")
  for command in all().filter(it => it.id is not :best_move | :undo | :redo) {
    select(tab, id)
    tab.press(command.keys)
    acts = tab.is_enabled("Undo")
    asks = tab.is_visible(css("[role=menu], dialog"))
    refuses = tab.is_visible(css(".toast"))
    expect [acts, asks, refuses].count(it => it) == 1

    if acts { tab.click("Undo") } else if asks { tab.press("escape") } else { tab.click("Dismiss") }
  }
}
