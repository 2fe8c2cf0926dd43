import test_tabs { css }
import ./helpers { open_planner }

with test_tabs

test "the page fits a phone, a tablet and a laptop, with the lamps under their names" {
  tab = open_planner()
  for width in [390, 820, 1280] {
    tab.resize(width, 800)
    expect not tab.overflows_horizontally(css("html"))
    expect not tab.overflows_horizontally(css(".board"))
    name = tab.bounding_box(css(".name", text: "Tbn"))
    lamp = tab.bounding_box(helpers.row("movement-2", "[data-player=marcus]"))
    expect (name.x + name.width / 2.0 - lamp.x - lamp.width / 2.0).abs() < 1.0
  }

  tab.click("Call sheet")
  expect not tab.overflows_horizontally(css(".sheet-table"))
}
