// Where the focus is after a change.
import test_tabs { BrowserTab, css, role }
import ./helpers { news, open_planner, press_keys, select, selection, store_week }
import ./rules/edits { Edit }
import ./rules/first_draft { first_draft }

with test_tabs

test "a control keeps the focus after a change, or hands it on if the change disables it" {
  set_time_limit(180s)
  tab = open_planner()
  outline = css("[role=tree]")

  // Each has the keys that set the scene, a control, the keys to press there, and who is left with
  // the focus.
  (scene, control, keys, heir) = each(
    ("", "Earlier", "enter", role(:button, "Earlier")),
    ("", "Join…", "enter enter", role(:button, "Join…")),
    ("", "Split…", "enter tab space enter", role(:button, "Split…")),
    ("", "Join…", "enter enter enter enter", outline),
    ("alt+j enter", "Join…", "alt+j enter", outline),
    ("alt+j enter alt+j enter ctrl+z", "Join…", "ctrl+shift+z", outline),
    ("alt+up", "Undo", "enter", outline),
    ("alt+up ctrl+z", "Redo", "enter", outline),
    ("alt+up ctrl+z", "Redo", "alt+down", outline),
    ("alt+up", "Start over", "enter tab enter", outline),
  )
  press_keys(tab, scene)
  tab.focus(control)
  press_keys(tab, keys)
  expect tab.is_focused(heir)
}

test "joining the last two parts from the button leaves the focus on the joined row" {
  tab = open_planner()
  select(tab, "movement-14")
  tab.press_in("Join…", "enter")
  tab.press("enter")
  expect news(tab).ends_with("2 h 15 min less waiting, 1 call dropped.")
  expect tab.is_focused(css("[role=tree]")) and selection(tab) == "10:00 V. The Fairy Garden"
  tab.press("down")
  expect selection(tab) == "10:35 Strauss Serenade for 13 Winds"
}

test "on the call sheet, which has no outline, a disabled control hands the focus to the tab" {
  tab = open_planner()
  tab.press("alt+up")
  tab.click("Call sheet")
  tab.press_in("Undo", "enter")
  expect tab.is_focused(css("[role=tab]", text: "Call sheet"))
}

test "the arrow keys work after a dialog is canceled and the best move is made" {
  set_time_limit(120s)
  tab = open_planner()
  (id, button) = each(("movement-4", "Split…"), ("monday_evening", "Hours…"))
  select(tab, id)
  tab.click(button)
  tab.click("Cancel")
  tab.press("alt+b")
  expect selection(tab) == "15:40 Strauss Serenade for 13 Winds"
  tab.press("down")
  expect selection(tab) == "15:40 Andante"
}

fn clear_in_another_tab(tab: BrowserTab) {
  var theirs = first_draft()
  _ = theirs.adopt(Edit.clear.applied_to(theirs.program))
  store_week(tab, theirs)
}

test "after any change, the focus is on the control that had it, or else on the outline" {
  set_time_limit(180s)
  change = each("alt+b", "ctrl+z", "another tab")
  tab = open_planner()
  for (id, name) in [
    ("movement-4", "Earlier"),
    ("movement-4", "Split…"),
    ("movement-4", "Join…"),
    ("work-1", "Move to…"),
    ("monday_evening", "Hours…"),
  ] {
    // Undoing this selects a session, which has none of a movement's buttons.
    store_week(tab, first_draft())
    helpers.set_hours(tab, "friday_morning", "09:00", "13:00")
    select(tab, id)
    control = css("button:enabled", text: name)
    tab.focus(control)
    if change == "another tab" { clear_in_another_tab(tab) } else { tab.press(change) }
    expect tab.is_focused(if tab.count(control) == 1 { control } else { css("[role=tree]") })
  }
}

test "the focus isn't left nowhere by a form that's saved, or that another tab closes" {
  set_time_limit(120s)
  tab = open_planner()
  match each("saved", "closed") {
    "saved" => {
      select(tab, "monday_evening")
      tab.click(css("h1"))
      tab.press("alt+h")
      tab.type(role(:field, "End"), "22:00")
      tab.press("enter")
    }
    else => {
      tab.click("Split…")
      clear_in_another_tab(tab)
    }
  }

  expect tab.is_focused(css("[role=tree]"))
}

test "on the program, a change that takes away the focused control hands the focus to the tab" {
  set_time_limit(120s)
  tab = open_planner()
  tab.click("Program")
  button = each("Remove Brahms Symphony No. 1", "Edit Brahms Symphony No. 1", "New program")
  tab.press_in(button, "enter")
  if tab.is_visible(css("dialog")) { clear_in_another_tab(tab) }
  expect tab.is_focused(css("[role=tab]", text: "Program"))
}
