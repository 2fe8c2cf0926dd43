import test_tabs { BrowserTab, css, role }
import ./helpers { has_stored, hours, news, open_planner, press_keys, set_hours, store_week }
import ./rules/first_draft { first_draft }

with test_tabs

fn works(tab: BrowserTab) -> Int { tab.count(css(".work")) }

test "Start over keeps the week until Erase is chosen, and that's one step" {
  set_time_limit(120s)
  tab = open_planner()
  set_hours(tab, "monday_evening", "18:30", "21:00")
  tab.click("Start over")
  tab.press("enter")
  tab.reload()
  expect hours(tab, "monday_evening") == "18:30–21:00, 25 min free"

  tab.click("Start over")
  tab.click("Erase")
  expect hours(tab, "monday_evening") == "19:00–21:30, 25 min free"
  tab.click("Undo")
  expect hours(tab, "monday_evening") == "18:30–21:00, 25 min free" and tab.is_disabled("Undo")
}

test "New program keeps the works until Erase is chosen, and another tab's change closes the question" {
  set_time_limit(120s)
  (first, second) = (open_planner(), open_planner())
  first.click("Program")
  first.click("New program")
  first.press("escape")
  expect works(first) == 4 and first.is_disabled("Undo")

  first.click("New program")
  expect first.is_visible(css("dialog"))
  set_hours(second, "monday_evening", "18:30", "21:00")
  second.click("Program")
  expect not first.is_visible(css("dialog")) and works(first) == 4 and works(second) == 4

  first.click("New program")
  first.click("Erase")
  expect works(first) == 0 and works(second) == 0
  first.click("Running order")
  expect hours(first, "monday_evening") == "18:30–21:00, 150 min free"
}

// The Program tab has both buttons. There's then one step to undo, and one to redo.
fn ask(button: Str) -> BrowserTab {
  tab = open_planner()
  press_keys(tab, "alt+up alt+up ctrl+z")
  tab.click("Program")
  tab.click(button)
  tab
}

test "each question says what will go, and any answer but Erase changes nothing" {
  set_time_limit(120s)
  (button, loss) = each(
    ("Start over", "Your works, soloist, hours and running order will go."),
    ("New program", "Every work and movement will go, and the running order with them."),
  )
  tab = ask(button)
  for answer in ["Cancel", "escape", "enter", "space", "ctrl+z escape"] {
    expect tab.has_text(css("dialog"), loss)
    expect tab.texts(css("dialog button")) == ["Cancel", "Erase"]
    expect tab.is_focused(role(:button, "Cancel"))
    if answer == "Cancel" { tab.click(answer) } else { press_keys(tab, answer) }
    expect not tab.is_visible(css("dialog")) and tab.is_focused(role(:button, button))
    expect works(tab) == 4 and helpers.total(tab) == "25 h 30 min" and tab.is_enabled("Redo")
    tab.click(button)
  }

  tab.click("Cancel")
  tab.click("Undo")
  expect helpers.total(tab) == "27 h 35 min" and tab.is_disabled("Undo")
}

test "nothing that another tab saves during the question is erased, even if this tab slept" {
  set_time_limit(120s)
  button = each("Start over", "New program")
  tab = ask(button)
  var theirs = first_draft()
  theirs.apply(:send_back([6]))
  is_heard = each(true, false)
  store_week(tab, theirs, is_heard: is_heard)
  if not is_heard { tab.click("Erase") }
  expect not tab.is_visible(css("dialog")) and has_stored(tab, theirs)
  expect news(tab).starts_with("The week was changed in another tab") and tab.is_disabled("Undo")

  tab.click(button)
  tab.click("Erase")
  expect tab.is_disabled(button)
  tab.click("Undo")
  expect has_stored(tab, theirs)
}

test "New program keeps the soloist" {
  set_time_limit(120s)
  tab = open_planner()
  for button in ["Program", "Edit soloist"] { tab.click(button) }
  tab.type("Name", "Ada Lund")
  tab.type("Instrument", "cello")
  tab.click("Save")
  helpers.erase(tab, "New program")
  expect news(tab) == "Began a new program: 27 h 35 min less waiting, 229 calls dropped."
  expect tab.texts(css(".soloist :is(h2, small)"))
    == ["Ada Lund", "Solo cello · Away on Monday evening, Tuesday afternoon, Thursday evening"]
}

test "Start over selects Monday's second Finale, and its Undo the row that was selected" {
  tab = open_planner()
  helpers.select(tab, "movement-5")
  tab.press("alt+up")
  helpers.select(tab, "movement-10")
  helpers.erase(tab, "Start over")
  expect helpers.selection(tab) == "20:40 IV. Finale"
  tab.click("Undo")
  expect news(tab) == "Undone: 8 h 45 min less waiting, 1 call added."
  expect helpers.selection(tab) == "19:40 II. Larghetto"
}

test "starting over can be undone" {
  tab = open_planner()
  expect tab.is_disabled("Start over")
  tab.click("Earlier")
  helpers.erase(tab, "Start over")
  expect helpers.total(tab) == "27 h 35 min"
  tab.click("Undo")
  tab.reload()
  expect helpers.total(tab) == "25 h 30 min"
}

test "there's nothing to start over after a row goes away and comes back" {
  tab = open_planner()
  tab.click("Later")
  expect tab.is_enabled("Start over")
  tab.click("Earlier")
  expect tab.is_disabled("Start over")
}
