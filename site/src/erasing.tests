import test_tabs { BrowserTab, css }
import ./helpers { hours, open_planner, set_hours }

with test_tabs

fn works(tab: BrowserTab) -> Int { tab.count(css(".work")) }

test "Start over keeps the week until Erase is chosen, and that's one step" {
  set_time_limit(120s)
  tab = open_planner()
  set_hours(tab, "monday_evening", "18:30", "21:00")
  tab.click("Start over")
  tab.press("enter")
  tab.reload()
  expect hours(tab, "monday_evening") == "18:30–21:00, 25 min free"

  tab.click("Start over")
  tab.click("Erase")
  expect hours(tab, "monday_evening") == "19:00–21:30, 25 min free"
  tab.click("Undo")
  expect hours(tab, "monday_evening") == "18:30–21:00, 25 min free" and tab.is_disabled("Undo")
}

test "New program keeps the works until Erase is chosen, and another tab's change closes the question" {
  set_time_limit(120s)
  (first, second) = (open_planner(), open_planner())
  first.click("Program")
  first.click("New program")
  first.press("escape")
  expect works(first) == 4 and first.is_disabled("Undo")

  first.click("New program")
  expect first.is_visible(css("dialog"))
  set_hours(second, "monday_evening", "18:30", "21:00")
  second.click("Program")
  expect not first.is_visible(css("dialog")) and works(first) == 4 and works(second) == 4

  first.click("New program")
  first.click("Erase")
  expect works(first) == 0 and works(second) == 0
  first.click("Running order")
  expect hours(first, "monday_evening") == "18:30–21:00, 150 min free"
}
