// Undo and Redo.
import test_tabs { css }
import ./helpers { news, open_planner, press_keys, select, selection, total }

with test_tabs

test "a move can be undone and redone" {
  tab = open_planner()
  press_keys(tab, "alt+up ctrl+z")
  expect total(tab) == "27 h 35 min" and tab.is_disabled("Undo")
  expect news(tab) == "Undone: 2 h 5 min more waiting."
  tab.click("Redo")
  expect total(tab) == "25 h 30 min" and tab.is_disabled("Redo")
}

test "undo and redo retrace a move, a join and a best move, and pass over a refusal" {
  set_time_limit(120s)
  tab = open_planner()
  outline = css("[data-level=movement] .cells")
  var seen: List<List<Text>> = [tab.texts(outline)]
  for keys in ["alt+up", "alt+j enter", "alt+b"] {
    press_keys(tab, keys)
    expect not seen.has(tab.texts(outline))
    seen.push(tab.texts(outline))
  }

  select(tab, "movement-9")
  tab.press("alt+up")
  expect tab.has_text(css(".toast"), "who is away") and tab.texts(outline) == seen[3]

  for earlier in reverse seen[..3] {
    tab.click("Undo")
    expect tab.texts(outline) == earlier
  }

  expect tab.is_disabled("Undo")
  for later in seen[1..] {
    tab.click("Redo")
    expect tab.texts(outline) == later
  }

  expect tab.is_disabled("Redo")
}

test "undoing a join brings back the row, and selects it" {
  tab = open_planner()
  press_keys(tab, "alt+j enter")
  expect not tab.is_visible(helpers.row("movement-4"))
  tab.press("ctrl+z")
  expect tab.texts(css("[aria-selected=true] .start")) == ["20:40"]
}

test "undoing a best move selects the row that went back, and Redo selects it where it lands" {
  tab = open_planner()
  tab.press("alt+b")
  tab.click("Undo")
  expect selection(tab) == "14:15 Strauss Serenade for 13 Winds"
  tab.click("Redo")
  expect selection(tab) == "15:40 Strauss Serenade for 13 Winds"
}

test "Undo and Redo select the row of each kind of change, whatever is selected in between" {
  set_time_limit(180s)
  tab = open_planner()
  distraction: Str? = each(none, "movement-10", "friday")

  // Each has the row to select and the keys to press, and then the changed row before and after.
  changes = [
    (
      "movement-2",
      "alt+b",
      "14:15 Strauss Serenade for 13 Winds",
      "15:40 Strauss Serenade for 13 Winds",
    ),
    ("movement-3", "alt+up", "20:00 III. Un poco allegretto", "19:30 III. Un poco allegretto"),
    ("movement-14", "alt+j enter", "15:15 V. The Fairy Garden", "10:00 V. The Fairy Garden"),
    ("movement-5", "alt+s tab space enter", "14:00 I. Pavane", "21:05 I. Pavane"),
  ]
  for (id, keys, _, after) in changes {
    select(tab, id)
    press_keys(tab, keys)
    expect selection(tab) == after
  }

  for (_, _, before, _) in reverse changes {
    if distraction is some(id) { select(tab, id) }
    tab.click("Undo")
    expect selection(tab) == before
  }

  for (_, _, _, after) in changes {
    if distraction is some(id) { select(tab, id) }
    tab.click("Redo")
    expect selection(tab) == after
  }
}
