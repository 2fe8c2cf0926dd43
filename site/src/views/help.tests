import test_tabs { role }
import ../helpers { open_planner }

test "the help gives the break rule and the keys" with test_tabs {
  tab = open_planner()
  tab.click("Rules and keys")
  expect tab.has_text(role(:dialog), "After at most 90 minutes there's a break of 15.")
  expect tab.is_visible("Split the movement")
  tab.click("Close")
  expect not tab.is_visible(role(:dialog))
}
