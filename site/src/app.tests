import test_tabs { css }
import ./helpers { open_planner }

with test_tabs

test "the page fits a phone, a tablet and a laptop, with the lamps under their names" {
  tab = open_planner()
  for width in [390, 820, 1280] {
    tab.resize(width, 800)
    expect not tab.overflows_horizontally(css("html"))
    expect not tab.overflows_horizontally(css(".board"))
    name = tab.bounding_box(css(".name", text: "Tbn"))
    lamp = tab.bounding_box(helpers.row("movement-2", "[data-player=marcus]"))
    expect (name.x + name.width / 2.0 - lamp.x - lamp.width / 2.0).abs() < 1.0
  }

  tab.click("Call sheet")
  expect not tab.overflows_horizontally(css(".sheet-table"))
}

test "the outline has room on a laptop that's zoomed to 200%" {
  tab = open_planner()
  tab.resize(640, 320)
  expect tab.bounding_box(css(".board")).height >= 200.0
}

test "a window of any shape has room for three rows, and cuts nothing off at the side" {
  set_time_limit(120s)
  tab = open_planner()
  for width in [1280, 820, 667, 390, 320] {
    for height in [800, 375, 256] {
      tab.resize(width, height)
      room = tab.bounding_box(css(".board")).height - tab.bounding_box(css(".headings")).height
      expect room >= 3.0 * tab.bounding_box(helpers.row("movement-1")).height
      expect not tab.overflows_horizontally(css("html, .board, .inspector"))
    }
  }
}

test "random use doesn't break the page" {
  set_time_limit(120s)
  open_planner().run_random_steps(60)
}
