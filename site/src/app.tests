import test_tabs { BrowserTab, css, role }
import ./helpers { open_planner, press_keys, store_week }
import ./rules/edits { Edit }
import ./rules/first_draft { first_draft }

with test_tabs

test "the page fits a phone, a tablet and a laptop, with the lamps under their names" {
  tab = open_planner()
  for width in [390, 820, 1280] {
    tab.resize(width, 800)
    expect not tab.overflows_horizontally(css("html"))
    expect not tab.overflows_horizontally(css(".board"))
    name = tab.bounding_box(css(".name", text: "Tbn"))
    lamp = tab.bounding_box(helpers.row("movement-2", "[data-player=marcus]"))
    expect (name.x + name.width / 2.0 - lamp.x - lamp.width / 2.0).abs() < 1.0
  }

  tab.click("Call sheet")
  expect not tab.overflows_horizontally(css(".sheet-table"))
}

test "the outline has room on a laptop that's zoomed to 200%" {
  tab = open_planner()
  tab.resize(640, 320)
  expect tab.bounding_box(css(".board")).height >= 200.0
}

test "a window of any shape has room for three rows, and cuts nothing off at the side" {
  set_time_limit(120s)
  tab = open_planner()
  for width in [1280, 820, 667, 390, 320] {
    for height in [800, 375, 256] {
      tab.resize(width, height)
      room = tab.bounding_box(css(".board")).height - tab.bounding_box(css(".headings")).height
      expect room >= 3.0 * tab.bounding_box(helpers.row("movement-1")).height
      expect not tab.overflows_horizontally(css("html, .board, .inspector"))
    }
  }
}

test "taking the best move each time ends with nobody waiting" {
  set_time_limit(120s)
  tab = open_planner()
  expect tab.count(css(".board [data-glow=waiting]")) > 0
  for _ in 0..7 { tab.press("alt+b") }
  expect helpers.total(tab) == "Nobody waits" and tab.is_disabled("Make the best move")
  expect tab.is_visible(css(".total.nobody"))
  expect tab.count(css(".board [data-glow=waiting]")) == 0
}

test "random use doesn't break the page" {
  set_time_limit(120s)
  open_planner().run_random_steps(60)
}

test "a control keeps the focus after a change, or hands it on if the change disables it" {
  set_time_limit(180s)
  tab = open_planner()
  outline = css("[role=tree]")

  // Each has the keys that set the scene, a control, the keys to press there, and who is left with
  // the focus.
  (scene, control, keys, heir) = each(
    ("", "Earlier", "enter", role(:button, "Earlier")),
    ("", "Join…", "enter enter", role(:button, "Join…")),
    ("", "Split…", "enter tab space enter", role(:button, "Split…")),
    ("", "Join…", "enter enter enter enter", outline),
    ("alt+j enter", "Join…", "alt+j enter", outline),
    ("alt+j enter alt+j enter ctrl+z", "Join…", "ctrl+shift+z", outline),
    ("alt+up", "Undo", "enter", outline),
    ("alt+up ctrl+z", "Redo", "enter", outline),
    ("alt+up ctrl+z", "Redo", "alt+down", outline),
    ("alt+up", "Start over", "enter tab enter", outline),
  )
  press_keys(tab, scene)
  tab.focus(control)
  press_keys(tab, keys)
  expect tab.is_focused(heir)
}

test "on the call sheet, which has no outline, a disabled control hands the focus to the tab" {
  tab = open_planner()
  tab.press("alt+up")
  tab.click("Call sheet")
  tab.press_in("Undo", "enter")
  expect tab.is_focused(css("[role=tab]", text: "Call sheet"))
}

test "the arrow keys work after a dialog is canceled and the best move is made" {
  set_time_limit(120s)
  tab = open_planner()
  (id, button) = each(("movement-4", "Split…"), ("monday_evening", "Hours…"))
  helpers.select(tab, id)
  tab.click(button)
  tab.click("Cancel")
  tab.press("alt+b")
  expect helpers.selection(tab) == "15:40 Strauss Serenade for 13 Winds"
  tab.press("down")
  expect helpers.selection(tab) == "15:40 Andante"
}

fn clear_in_another_tab(tab: BrowserTab) {
  var theirs = first_draft()
  _ = theirs.adopt(Edit.clear.applied_to(theirs.program))
  store_week(tab, theirs)
}

test "after any change, the focus is on the control that had it, or else on the outline" {
  set_time_limit(180s)
  change = each("alt+b", "ctrl+z", "another tab")
  tab = open_planner()
  for (id, name) in [
    ("movement-4", "Earlier"),
    ("movement-4", "Split…"),
    ("movement-4", "Join…"),
    ("work-1", "Move to…"),
    ("monday_evening", "Hours…"),
  ] {
    // Undoing this selects a session, which has none of a movement's buttons.
    store_week(tab, first_draft())
    helpers.set_hours(tab, "friday_morning", "09:00", "13:00")
    helpers.select(tab, id)
    control = css("button:enabled", text: name)
    tab.focus(control)
    if change == "another tab" { clear_in_another_tab(tab) } else { tab.press(change) }
    expect tab.is_focused(if tab.count(control) == 1 { control } else { css("[role=tree]") })
  }
}

test "the focus isn't left nowhere by a form that's saved, or that another tab closes" {
  set_time_limit(120s)
  tab = open_planner()
  match each("saved", "closed") {
    "saved" => {
      helpers.select(tab, "monday_evening")
      tab.click(css("h1"))
      tab.press("alt+h")
      tab.type(role(:field, "End"), "22:00")
      tab.press("enter")
    }
    else => {
      tab.click("Split…")
      clear_in_another_tab(tab)
    }
  }

  expect tab.is_focused(css("[role=tree]"))
}

test "on the program, a change that takes away the focused control hands the focus to the tab" {
  set_time_limit(120s)
  tab = open_planner()
  tab.click("Program")
  button = each("Remove Brahms Symphony No. 1", "Edit Brahms Symphony No. 1", "New program")
  tab.press_in(button, "enter")
  if tab.is_visible(css("dialog")) { clear_in_another_tab(tab) }
  expect tab.is_focused(css("[role=tab]", text: "Program"))
}
