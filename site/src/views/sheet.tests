import test_tabs { BrowserTab, css, wait }
import ../helpers { open_planner, store_week }
import ../rules/edits { Edit }
import ../rules/first_draft { first_draft }
import ../rules/program { Name, Soloist }
import ../rules/week { Week }

with test_tabs

fn look_up(tab: BrowserTab, words: Str) -> Text {
  tab.type(css(".call-sheet input"), words)
  wait(1s)
  tab.texts(css("tbody td")).filter(text => not text.is_empty()).join(" | ")
}

fn with_soloist(name: Name, instrument: Name) -> Week {
  var week = first_draft()
  soloist = Soloist { ..week.program.soloist, name, instrument }
  _ = week.adopt(Edit.set_soloist(soloist).applied_to(week.program))
  week
}

test "the flute who doubles piccolo has one line, with all of the week's calls" {
  tab = open_planner()
  tab.click("Call sheet")
  expect tab.texts(css("thead th"))[2..8].join(", ")
    == "Mon evening, Tue afternoon, Tue evening, Thu afternoon, Thu evening, Fri morning"
  expect look_up(tab, "piccolo")
    == "Jun Takeda | Flute 2 / Piccolo | 19:00–21:05 | 14:00–16:05 | 20:25–20:55"
      + " | 14:00–15:30 | 19:00–19:40 | 10:00–11:50 | 6 h 40 min | 1 h 15 min"
}

test "the sheet follows a move, and the keys don't move a row that it hides" {
  tab = open_planner()
  tab.click("Earlier")
  tab.click("Call sheet")
  tab.press("alt+up")
  expect look_up(tab, "Ingrid")
    == "Ingrid Solheim | Trombone 1 | 19:00–20:25 | Off | Off | Off | Off | 11:25–11:50 | 1 h 20 min | 30 min"
}

test "the sheet has everyone, and sorts by minutes and not by how they're written" {
  tab = open_planner()
  tab.click("Call sheet")
  tab.click(css("thead button", showing: "Waiting"))
  week = first_draft()
  lines = lines_of(week.program.soloist, week.hours, week.parts).sorted_by(line => line.waiting)
  expect lines.size == 43
  expect tab.texts(css("tbody td:first-child")) == lines.map(line => line.name)
}

test "the soloist has the program's name and instrument, and a line of their own" {
  tab = open_planner()
  store_week(tab, with_soloist("Wen Zhao", "piano"))
  expect tab.has_text(css(".calls"), "Solo piano")
  tab.click("Call sheet")
  _ = look_up(tab, "Wen Zhao")
  expect tab.texts(css("tbody td:nth-child(2)")) == ["Celesta", "Solo piano"]
}

test "on a wide screen, Waiting stands beside Playing" {
  tab = open_planner()
  tab.click("Call sheet")
  for width in [1440, 2560] {
    tab.resize(width, 900)
    expect tab.bounding_box(css("th", text: "Waiting")).width < 140.0
  }
}

test "on paper the sheet fits one A4 page, even if the soloist has a long name" {
  set_time_limit(120s)
  tab = open_planner()
  name =
    each("Mira Castellan", "María de los Ángeles Fernández-Castellanos y Montenegro de la Vega")
  store_week(tab, with_soloist(name, "violin"))
  helpers.move_to(tab, "movement-6", "Not yet placed")
  tab.click("Call sheet")

  // This is what the margins leave, in pixels.
  tab.resize(733, 1031)
  tab.set_printing(true)
  expect tab.count(css("tbody td:first-child")) == 43
  sheet = tab.bounding_box(css(".sheet-table table"))
  expect sheet.y + sheet.height <= 1031.0
  expect not tab.overflows_horizontally(css("html, .sheet-table, th, td"))
}

test "on paper the headings stand at one height, each in line with its column" {
  set_time_limit(120s)
  tab = open_planner()
  tab.click("Call sheet")
  if each(false, true) { tab.click(css("thead button", showing: "Waiting")) }
  tab.resize(733, 1031)
  tab.set_printing(true)
  headings = tab.bounding_boxes(css("th span"))
  expect headings.size == 10 and headings.all(it => (it.y - headings[0].y).abs() < 0.5)

  // Calls line up on the left, and figures on the right.
  call = tab.bounding_boxes(css("td:nth-child(3) span"))[0]
  expect (headings[2].x - call.x).abs() < 0.5
  figure = tab.bounding_boxes(css("td:nth-child(10) span"))[0]
  expect (headings[9].x + headings[9].width - figure.x - figure.width).abs() < 0.5
}

test "a sheet that's printed after a search has just the matches" {
  tab = open_planner()
  tab.click("Call sheet")
  _ = look_up(tab, "trombone")
  tab.set_printing(true)
  expect tab.texts(css("tbody td:first-child")) == ["Ingrid Solheim", "Marcus Bell", "Tevita Fonua"]
}
