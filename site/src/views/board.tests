import test_tabs { css, role, wait }
import ../helpers { open_planner, order, store_week, total }
import ../rules/changes { Place }
import ../rules/first_draft { first_draft }
import ../rules/outline { rows_of }
import ../rules/time_text { clock, duration }

with test_tabs

test "the outline shows start times, breaks and the time that's left" {
  tab = open_planner()
  expect order(tab, 4) == [
    "19:00 IV. Finale",
    "19:30 II. Andante sostenuto",
    "20:00 III. Un poco allegretto",
    "20:40 IV. Finale",
  ]
  expect tab.texts(css(".break .start")) == ["20:25", "15:25", "20:10", "11:10"]
  expect tab.texts(css("[data-level=movement] .minutes"))[..2] == ["30 of 80 min", "30 min"]
  expect tab.texts(css("[data-level=session] .minutes"))
    == [25, 25, 35, 60, 110, 70].map(free => "{free} min free")
  expect tab.texts(css("[data-level=work] .start"))[..4] == ["19:00", "14:00", "14:15", "14:40"]
  expect tab.texts(helpers.row("friday_morning", ".hours")) == ["10:00–13:00"]
  expect tab.is_visible(helpers.row("monday_evening", ".away"))
  expect not tab.is_visible(helpers.row("friday_morning", ".away"))
}

test "the lamps show who plays, who waits and who isn't there, in score order" {
  tab = open_planner()
  expect helpers.lamps(tab, "movement-2")
    == "GG GG GG GGG GGAA GG AAA G. .. . GGGGGG GGGGG GGGG GGG GG"
  expect helpers.lamps(tab, "movement-6")
    == "GG GG GG GGG GGGG .. ... .. A. . AAAAAA AAAAA AAAA AAA AA"
  expect helpers.lamps(tab, "monday") == "GG GG GG GG~ GG~~ GG ~~~ ~. .. . GGGGGG GGGGG GGGG GGG GG"
}

test "waiting is added up over everyone, for each day and for the week" {
  tab = open_planner()

  // On Monday five people wait for 30 minutes, and five for 25.
  expect tab.texts(css("[data-level=day] .wait"))
    == ["4 h 35 min", "11 h 45 min", "2 h 15 min", "9 h"]
  expect total(tab) == "27 h 35 min"
}

test "a lamp of two colors is amber for the share that's spent waiting" {
  // A trombone waits for 30 of the 85 minutes that are left once the second Finale moves up.
  tab = open_planner()
  tab.press("alt+up")
  style = tab.attribute(helpers.row("work-1", "[data-player=ingrid]"), "style") else ""
  expect style.contains("--amber: 35%")
}

test "a lamp says whose it is" {
  tab = open_planner()
  tab.hover(helpers.row("tuesday_evening", "[data-player=tomas]"))
  wait(1s)
  expect tab.texts(role(:tooltip))
    == ["Tomás Herrera, Oboe 2 / English horn: plays 1 h 10 min, waits 30 min"]
}

// outline.tests compares the rows with the model. This reads them back from the page.
test "every row of a rearranged week shows its start, its counts and its waiting" {
  // Thursday evening is emptied, and a work is divided.
  var week = first_draft()
  week.apply(:move([15], Place { session: :friday_morning, before: none }))
  week.apply(:split(7, 10, Place { session: :monday_evening, before: 3 }))
  tab = open_planner()
  store_week(tab, week)

  rows = rows_of(week.hours, week.parts)
  expect tab.texts(css("[data-row] .title")) == rows.map(row => row.title) + ["Not yet placed"]
  expect tab.texts(css("[data-row] .start"))
    == rows.filter(row => row.is_movable()).map(row => clock(row.times[0].start))
  expect tab.texts(css("[data-row] .sr-only"))
    == rows.map(row => "{row.playing_count()} play, {row.waiting_count()} wait")
  expect tab.texts(css("[data-row] .wait"))
    == rows.map(row => if row.waiting() == 0 { Text("") } else { duration(row.waiting()) })
}

test "on paper a long title wraps, and overlaps nothing" {
  set_time_limit(120s)
  tab = open_planner()
  for button in ["Program", "Edit Brahms Symphony No. 1"] { tab.click(button) }
  tab.type("Composer", "Tchaikovsky")
  tab.type("Title", "Symphony No. 6 in B minor, Pathétique")
  for button in ["Save", "Running order"] { tab.click(button) }

  // This is what the margins leave of A4 on its side, in pixels.
  tab.resize(1047, 718)
  tab.set_printing(true)
  title = helpers.row("work-1", ".title")
  expect tab.texts(title) == ["Tchaikovsky Symphony No. 6 in B minor, Pathétique"]
  expect not tab.overflows_horizontally(title)
  box = tab.bounding_box(title)
  cells = tab.bounding_boxes(css(".cells :is(.title, .minutes, .start, .strip, .wait)"))
  expect cells.count(it => it.overlaps(box)) == 1
}
