// What the page tests share: ways to open the page, to work it and to read it.
import json
import test_tabs { BrowserTab, css, open_blank_tab, role }
import ./rules/roster { Section }
import ./rules/week { Week }

pub fn open_window(width: Int, height: Int) -> BrowserTab {
  tab = open_blank_tab()
  tab.resize(width, height)
  tab.visit("/")
  tab
}

// The window is tall enough for every row to be drawn.
pub fn open_planner() -> BrowserTab { open_window(1440, 2000) }

pub fn open_program() -> BrowserTab {
  tab = open_planner()
  tab.click("Program")
  tab
}

// Saves a week as another tab would. A tab that's asleep doesn't hear of it.
pub fn store_week(tab: BrowserTab, week: Week, is_heard: Bool = true) {
  tab.store(:unsent, "week", json.encode(week), is_heard: is_heard)
}

pub fn has_stored(tab: BrowserTab, week: Week) -> Bool {
  tab.stored(:unsent, "week") == json.encode(week)
}

// Presses each of a list of keys, such as "alt+j enter".
pub fn press_keys(tab: BrowserTab, keys: Str) {
  for key in keys.words() { tab.press(key) }
}

pub fn row(id: Str, inside: Str = "") -> Text { css("[data-row={id}] {inside}") }

pub fn total(tab: BrowserTab) -> Text { tab.texts(css(".total strong"))[0] }

// The first few movements of the week, each as "19:00 IV. Finale".
pub fn order(tab: BrowserTab, count: Size) -> List<Text> {
  starts = tab.texts(css("[data-level=movement] .start"))
  titles = tab.texts(css("[data-level=movement] .title"))
  List.filled_by(count, i => "{starts[i]} {titles[i]}")
}

// A row's lamps by section, with G for green, A for amber, ~ for both and . for unlit.
pub fn lamps(tab: BrowserTab, id: Str) -> Text {
  banks = Section.all.map(section => {
    List
      .filled_by(section.players().size, i => {
        lamp = row(id, ".bank:nth-child({Int(section) + 1}) .lamp:nth-child({i + 1})")
        Text(letter(tab.attribute(lamp, "data-glow") else ""))
      })
      .join("")
  })

  banks.join(" ")
}

table letter(glow: Str) -> Str {
  "playing" => "G"
  "waiting" => "A"
  "both"    => "~"
  "unlit"   => "."
  else      => "?"
}

pub fn select(tab: BrowserTab, id: Str) { tab.click(row(id, ".title")) }

pub fn news(tab: BrowserTab) -> Text { tab.texts(css(".news")).join("") }

// The selected work or movement, as "20:40 IV. Finale".
pub fn selection(tab: BrowserTab) -> Text {
  tab.texts(css("[aria-selected=true] :is(.title, .start)")).reversed().join(" ")
}

// The works and movements under Not yet placed, each as "Andante, 25 of 45 min".
pub fn unplaced(tab: BrowserTab) -> List<Text> {
  cells = tab.texts(css("[data-row^=unplaced-] :is(.title, .minutes)"))
  List.filled_by(cells.size / 2, i => "{cells[2 * i]}, {cells[2 * i + 1]}")
}

pub fn move_to(tab: BrowserTab, id: Str, destination: Str) {
  select(tab, id)
  tab.click("Move to…")
  tab.click(css("[role=menuitem]", showing: destination))
}

pub fn set_hours(tab: BrowserTab, session: Str, start: Str, end: Str) {
  select(tab, session)
  tab.click("Hours…")
  tab.type(role(:field, "Start"), start)
  tab.type(role(:field, "End"), end)
  tab.click("Save")
}

// Clicks Start over or New program, and says yes.
pub fn erase(tab: BrowserTab, button: Str) {
  tab.click(button)
  tab.click("Erase")
}

// A session's hours and what's left of them, as "19:00–21:30, 25 min free".
pub fn hours(tab: BrowserTab, session: Str) -> Text {
  tab.texts(row(session, ":is(.hours, .minutes)")).join(", ")
}

// The call sheet's lines. This ends on the running order.
pub fn call_sheet(tab: BrowserTab) -> List<Text> {
  tab.click("Call sheet")
  lines = tab.texts(css("tbody tr"))
  tab.click("Running order")
  lines
}
