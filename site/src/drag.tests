import test_tabs { BrowserTab, css, wait }
import ./helpers {
  has_stored, news, open_planner, open_window, order, press_keys, store_week, total,
}
import ./rules/advice { best_move }
import ./rules/first_draft { first_draft }

with test_tabs

const upper_half = 4.0
const lower_half = 24.0

fn carry(tab: BrowserTab, id: Str, target: Str, y: F64) {
  tab.point_at(helpers.row(id), 150.0, 14.0)
  tab.pointer_down()
  tab.point_at(helpers.row(id), 170.0, 14.0)
  tab.point_at(helpers.row(target), 150.0, y)
}

fn card(tab: BrowserTab) -> List<Text> { tab.texts(css(".drag-card > *")) }

test "a drag previews the start, the waiting and the calls, and the drop makes them so" {
  tab = open_planner()
  carry(tab, "movement-4", "movement-1", lower_half)
  expect card(tab) == ["Brahms IV. Finale", "Monday evening at 19:30", "3 h 35 min less waiting"]
  expect total(tab) == "24 h"
  expect tab.has_text(css(".calls li", showing: "Trombones"), "19:00–19:55")
  expect tab.attribute(css("[data-drop=below]"), "data-row") == "movement-1"

  tab.pointer_up()
  expect order(tab, 3) == ["19:00 IV. Finale", "19:30 IV. Finale", "19:55 II. Andante sostenuto"]
  expect total(tab) == "24 h" and card(tab).is_empty()
  expect helpers.lamps(tab, "movement-2").starts_with("GG GG GG GGG GGAA GG ... ")
}

test "a drag's preview goes by the hours that were set" {
  set_time_limit(120s)
  tab = open_planner()
  helpers.set_hours(tab, "monday_evening", "18:30", "20:35")
  carry(tab, "movement-4", "movement-1", lower_half)
  expect card(tab) == ["Brahms IV. Finale", "Monday evening at 19:00", "3 h 35 min less waiting"]
  expect tab.has_text(css(".calls li", showing: "Trombones"), "18:30–19:25")
  tab.pointer_up()
  carry(tab, "movement-5", "movement-3", lower_half)
  expect card(tab)[1] == "Monday evening would run 15 min past 20:35, counting 1 break."
}

test "a drag previews the calls that it adds and drops, and doesn't color that as a gain" {
  tab = open_planner()
  carry(tab, "movement-19", "movement-15", lower_half)
  effect = "2 h less waiting, 3 calls added, 3 calls dropped"
  expect card(tab) == ["Brahms IV. Finale", "Thursday evening at 19:40", effect]
  expect tab.attribute(css(".drag-card [data-verdict]"), "data-verdict") == "worse"
  tab.pointer_up()
  expect news(tab) == "Moved Brahms IV. Finale to Thursday evening at 19:40: {effect}."
}

test "the card's calls stay in sight at the bottom of the window" {
  tab = open_planner()
  target = tab.bounding_box(helpers.row("movement-15"))
  height = (target.y + target.height).to_int_clamped(0, 2000) + 40
  tab.resize(1440, height)
  carry(tab, "movement-12", "movement-15", lower_half)
  box = tab.bounding_box(css(".drag-card"))
  expect card(tab)[2].contains("calls added") and box.y + box.height <= F64(height)
}

test "a work takes its movements with it" {
  tab = open_planner()
  carry(tab, "work-7", "thursday_evening", lower_half)
  expect tab.texts(css(".calls h2"))
    == ["Calls for Tuesday afternoon", "Calls for Thursday evening"]
  tab.pointer_up()
  expect order(tab, 15)[12..]
    == ["19:00 III. Laideronnette", "19:45 II. Tom Thumb", "20:25 I. Un poco sostenuto"]
  expect tab.attribute(css("[role=treeitem][aria-selected=true]"), "data-row") == "work-7"
}

test "a work that meets the rest of itself is said to start when the preview said" {
  tab = open_planner()
  carry(tab, "work-7", "work-6", upper_half)
  expect card(tab)[1] == "Tuesday afternoon at 14:15"
  tab.pointer_up()
  expect news(tab).starts_with("Moved Ravel Mother Goose Suite to Tuesday afternoon at 14:15")
}

test "below a folded work is after all of its movements" {
  tab = open_planner()
  tab.click(helpers.row("work-7", ".tree-arrow"))
  carry(tab, "work-6", "work-7", lower_half)
  tab.pointer_up()
  expect news(tab)
    == "Moved Strauss Serenade for 13 Winds to Tuesday afternoon at 15:40: 8 h 45 min less waiting."
}

test "a drop that's refused says why, and nothing shifts" {
  tab = open_planner()
  before = order(tab, 19)
  (id, why) = each(
    ("movement-7", "Monday evening would run 20 min past 21:30, counting 1 break."),
    ("work-9", "The concerto needs Mira Castellan, who is away on Monday evening."),
  )
  carry(tab, id, "movement-4", upper_half)
  expect card(tab)[1] == why
  tab.pointer_up()
  expect tab.has_text(css(".toast"), why)
  expect order(tab, 19) == before and total(tab) == "27 h 35 min" and tab.is_disabled("Undo")
}

test "a drag that's abandoned changes nothing" {
  tab = open_planner()
  carry(tab, "work-7", "work-6", upper_half)
  expect total(tab) == "18 h 50 min"
  match each("escape", "outside", "itself") {
    "escape" => tab.press("escape")
    "outside" => tab.point_at(css(".inspector"), 100.0, 300.0)
    else => tab.point_at(helpers.row("movement-8"), 150.0, upper_half)
  }

  tab.pointer_up()
  expect total(tab) == "27 h 35 min" and card(tab).is_empty() and tab.is_disabled("Undo")
  expect tab.is_focused(css("[role=tree]"))
}

test "the keys move nothing during a drag" {
  tab = open_planner()
  carry(tab, "movement-4", "movement-4", upper_half)
  tab.press("alt+up")
  tab.pointer_up()
  expect tab.is_disabled("Undo")
}

test "an arrow key during a drag leaves the preview of the calls alone" {
  tab = open_planner()
  carry(tab, "movement-4", "thursday_evening", lower_half)
  tab.press("down")
  expect tab.texts(css(".calls h2")) == ["Calls for Monday evening", "Calls for Thursday evening"]
}

test "no key but Escape changes what a drag shows, or what its drop does" {
  set_time_limit(120s)
  tab = open_planner()
  carry(tab, "movement-4", "thursday_evening", lower_half)
  before = tab.screen()
  press_keys(tab, each("down", "left left", "end", "f", "tab enter", "shift+tab enter"))
  expect tab.screen() == before
  tab.pointer_up()
  expect news(tab).starts_with("Moved Brahms IV. Finale to Thursday evening at 19:00")
  expect tab.is_focused(css("[role=tree]"))
}

test "a row that's held at the edge scrolls the outline to the end of the week" {
  set_time_limit(120s)
  tab = open_planner()
  tab.set_frame_rate(20)
  tab.resize(1280, 700)
  carry(tab, "movement-2", "movement-3", lower_half)
  tab.point_at(css(".board"), 150.0, tab.bounding_box(css(".board")).height - 3.0)
  wait(3s)
  expect card(tab)[1] == "Not yet placed"
  tab.point_at(helpers.row("movement-19"), 150.0, lower_half)
  tab.pointer_up()
  expect news(tab).starts_with("Moved Brahms II. Andante sostenuto to Friday morning at 11:50")
  expect tab.bounding_box(helpers.row("movement-2")).overlaps(tab.bounding_box(css(".board")))
}

test "a finger rests on a row to lift it" {
  tab = open_planner()
  tab.finger_down(helpers.row("movement-4"), 150.0, 14.0)
  wait(1s)
  tab.finger_move(helpers.row("movement-2"), 150.0, upper_half)
  tab.finger_up()
  expect total(tab) == "24 h" and tab.is_enabled("Undo")
}

test "a row is dragged to Not yet placed, which isn't colored as a gain, and back" {
  tab = open_planner()
  carry(tab, "movement-6", "unplaced", lower_half)
  expect card(tab)
    == ["Strauss Andante", "Not yet placed", "8 h 45 min less waiting, 3 calls dropped"]
  expect tab.attribute(css(".drag-card [data-verdict]"), "data-verdict") == "worse"
  expect tab.attribute(css("[data-drop]"), "data-row") == "unplaced"
  tab.pointer_up()

  carry(tab, "unplaced-movement-1", "unplaced", lower_half)
  expect card(tab)[1] == "Stays where it is"
  tab.point_at(helpers.row("movement-8"), 150.0, lower_half)
  expect card(tab)[1..] == ["Tuesday afternoon at 15:40", "no change in waiting, 3 calls added"]
  expect tab.texts(css(".calls h2")) == ["Calls for Tuesday afternoon"]
  tab.pointer_up()
  expect helpers.selection(tab) == "15:40 Andante" and helpers.unplaced(tab).is_empty()
}

test "the masthead gives the calls that a drag adds, and isn't green even if nobody would wait" {
  var week = first_draft()
  while best_move(week) is some(best) { week.apply(:move(best.row.part_ids(), best.place)) }
  tab = open_planner()
  store_week(tab, week)
  expect tab.is_visible(css(".total.nobody"))
  carry(tab, "movement-5", "movement-15", lower_half)
  expect total(tab) == "Nobody waits" and not tab.is_visible(css(".total.nobody"))
  expect tab.texts(css(".total [data-verdict=worse]")) == ["With 1 call added"]
}

test "the outline holds still while the masthead previews minutes not yet placed" {
  set_time_limit(120s)
  tab = open_planner()
  for width in [1440, 780, 390, 320] {
    tab.resize(width, 3600)
    top = tab.bounding_box(css(".board")).y
    carry(tab, "work-1", "unplaced", lower_half)
    expect tab.is_visible("1 h 50 min not yet placed") and tab.bounding_box(css(".board")).y == top
    tab.press("escape")
    tab.pointer_up()
  }
}

// Where the outline's rows are in the window, which changes if the outline or the page scrolls.
fn scroll_position(tab: BrowserTab) -> F64 { tab.bounding_box(css("[role=tree]")).y }

test "a click that slips sideways near the outline's foot moves nothing, though a drag does" {
  set_time_limit(120s)
  tab = open_window(1366, 768)
  tab.set_frame_rate(20)
  before = scroll_position(tab)
  tab.point_at(css("html"), 200.0, 672.0)
  tab.pointer_down()
  tab.point_at(css("html"), 206.0, 672.0)
  expect card(tab) == ["Ravel II. Tom Thumb", "Stays where it is"]
  wait(each(0s, 2s))
  tab.pointer_up()
  expect scroll_position(tab) == before and tab.is_disabled("Undo")
  expect helpers.selection(tab) == "15:40 II. Tom Thumb"

  tab.pointer_down()
  tab.point_at(css("html"), 200.0, tab.bounding_box(helpers.row("tuesday_evening")).y + 14.0)
  wait(1s)
  tab.pointer_up()
  expect news(tab)
    == "Moved Ravel II. Tom Thumb to Tuesday evening at 19:00: 1 h 10 min more waiting."
}

// Scrolls the outline until the row's top is at this height in the window.
fn scroll_row_to(tab: BrowserTab, id: Str, y: F64) {
  tab.scroll_by(css(".board"), 0.0, tab.bounding_box(helpers.row(id)).y - y)
  wait(1s)
  expect (tab.bounding_box(helpers.row(id)).y - y).abs() <= 1.0
}

test "a finger that only rests on a row moves nothing, near the foot, at the foot or at the top" {
  set_time_limit(120s)
  tab = open_window(390, 844)
  tab.set_frame_rate(20)
  (board, headings) = (tab.bounding_box(css(".board")), tab.bounding_box(css(".headings")))
  at_foot = board.y + board.height - tab.bounding_box(helpers.row("movement-4")).height
  scroll_row_to(tab, "movement-15", each(at_foot - 20.0, at_foot, headings.y + headings.height))
  before = scroll_position(tab)

  // Aiming at the title itself would scroll it clear of the edge first.
  title = tab.bounding_box(helpers.row("movement-15", ".title"))
  tab.finger_down(css(".app"), title.x + 40.0, title.y + 8.0)
  wait(1s)
  expect card(tab) == ["Brahms I. Un poco sostenuto", "Stays where it is"]
  tab.finger_up()
  expect scroll_position(tab) == before and tab.is_disabled("Undo")
  expect helpers.selection(tab) == "19:00 I. Un poco sostenuto" and total(tab) == "27 h 35 min"
}

// Picks up what's at a point of the window, slips by a few pixels, holds it, and lets go.
fn fumble(tab: BrowserTab, is_finger: Bool, y: F64, slip: (F64, F64)) {
  window = css(".app")
  on_page = y - tab.bounding_box(window).y
  if is_finger {
    tab.finger_down(window, 150.0, on_page)
    wait(1s)
    tab.finger_move(window, 150.0 + slip.0, on_page + slip.1)
  } else {
    tab.point_at(window, 150.0, on_page)
    tab.pointer_down()
    tab.point_at(window, 150.0 + slip.0, on_page + slip.1)
  }

  wait(1s)
  expect card(tab)[1] == "Stays where it is"
  if is_finger { tab.finger_up() } else { tab.pointer_up() }
}

test "wherever a row is picked up, nothing scrolls or changes unless it's carried off" {
  set_time_limit(240s)

  // In the last of these, the page scrolls too.
  (width, height, is_finger) = each((1366, 520, false), (390, 844, true), (900, 340, false))
  tab = open_window(width, height)
  tab.set_frame_rate(4)
  (board, headings) = (tab.bounding_box(css(".board")), tab.bounding_box(css(".headings")))
  top = headings.y + headings.height
  foot = min(board.y + board.height, F64(height) - 10.0)
  for y in [top + 2.0, foot - 40.0, foot - 2.0] {
    // Each has a row, how far down it's held, and the slip. These two rows are all that Thursday
    // evening has, so the places just above and below them are in other sessions.
    for (id, grip, slip) in [
      ("movement-15", 0.95, (0.0, 10.0)),
      ("work-15", 0.5, (60.0, 0.0)),
      ("movement-15", 0.5, (6.0, 2.0)),
      ("work-15", 0.05, (0.0, -10.0)),
    ] {
      scroll_row_to(tab, id, y - grip * tab.bounding_box(helpers.row(id)).height)
      before = scroll_position(tab)
      fumble(tab, is_finger, y, slip)
      expect scroll_position(tab) == before and tab.is_disabled("Undo")
      expect tab.attribute(css("[role=treeitem][aria-selected=true]"), "data-row") == id
    }
  }
}

test "a row that's picked up near an edge scrolls the outline only if it's carried toward that edge" {
  set_time_limit(120s)
  tab = open_window(1366, 768)
  tab.set_frame_rate(4)
  board = tab.bounding_box(css(".board"))
  (from, to, direction) = each(
    (board.height - 20.0, board.height - 3.0, -1),
    (board.height - 20.0, board.height - 45.0, 0),
    (42.0, 3.0, 1),
    (42.0, 58.0, 0),
  )
  scroll_row_to(tab, "movement-12", board.y + from - 4.0)
  before = scroll_position(tab)
  tab.point_at(css(".board"), 150.0, from)
  tab.pointer_down()
  tab.point_at(css(".board"), 150.0, to)
  wait(1s)
  scrolled = scroll_position(tab) - before
  expect if direction == 0 { scrolled == 0.0 } else { scrolled * F64(direction) > 50.0 }
}

test "a row that's held still isn't moved when another tab's change shifts the rows under it" {
  tab = open_planner()
  var theirs = first_draft()
  theirs.apply(:send_back([1, 2, 3]))
  tab.finger_down(helpers.row("movement-8"), 150.0, 14.0)
  wait(1s)
  store_week(tab, theirs)
  wait(1s)
  tab.finger_up()
  expect has_stored(tab, theirs)
}

test "a drop on a break goes just above the row after it" {
  tab = open_planner()
  carry(tab, "movement-1", "movement-2", upper_half)
  pause = tab.bounding_boxes(css(".break"))[0]
  tab.point_at(css("html"), 150.0, pause.y + pause.height / 2.0)
  expect card(tab) == ["Brahms IV. Finale", "Monday evening at 19:55", "3 h 45 min less waiting"]
  tab.pointer_up()
  expect order(tab, 4) == [
    "19:00 II. Andante sostenuto",
    "19:30 III. Un poco allegretto",
    "19:55 IV. Finale",
    "20:40 IV. Finale",
  ]
  expect tab.texts(css(".break .start"))[0] == "20:25"
}

test "a row is carried off once it's gone over 12 pixels, even if it comes back" {
  tab = open_planner()
  top = tab.bounding_box(helpers.row("movement-8")).y
  tab.point_at(css("html"), 150.0, top + 24.0)
  tab.pointer_down()
  tab.point_at(css("html"), 150.0, top + 36.0)
  expect card(tab) == ["Ravel II. Tom Thumb", "Stays where it is"]
  tab.point_at(css("html"), 150.0, top + 38.0)
  expect card(tab)[1] == "Tuesday evening at 19:00"
  tab.point_at(css("html"), 150.0, top + 34.0)
  tab.pointer_up()
  expect news(tab)
    == "Moved Ravel II. Tom Thumb to Tuesday evening at 19:00: 1 h 10 min more waiting."
}

test "a work and its movements are dimmed from when it's picked up until it's let go" {
  tab = open_planner()
  carry(tab, "work-7", each("work-7", "work-6"), 14.0)
  expect tab.texts(css(".dragged .title"))
    == ["Ravel Mother Goose Suite", "III. Laideronnette", "II. Tom Thumb"]
  tab.pointer_up()
  expect tab.count(css(".dragged")) == 0
}

test "a tap selects a row after a finger has dragged another" {
  tab = open_planner()
  tab.finger_down(helpers.row("movement-4"), 150.0, 14.0)
  wait(1s)
  tab.finger_up()
  tab.finger_down(helpers.row("movement-2"), 150.0, 14.0)
  tab.finger_up()
  expect helpers.selection(tab) == "19:30 II. Andante sostenuto"
}
