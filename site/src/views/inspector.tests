import test_tabs { css }
import ../helpers { open_planner, press_keys, select }
import ../rules/roster { Player }

with test_tabs

test "the calls say when each player comes and goes" {
  tab = open_planner()
  select(tab, "movement-10")
  expect tab.texts(css(".calls h2")) == ["Calls for Tuesday evening"]
  expect tab.texts(css(".calls strong"))
    == ["19:00–20:10", "19:00–20:55", "19:00–20:55", "20:25–20:55", "Not called"]
  expect tab.texts(css(".calls li p")) == [
    "Solo violin (1)",
    "Flute 1, Oboes, Trumpets, Timpani (6)",
    "Clarinets, Bassoon 1, Bassoon 2, Horn 1, Horn 2, Strings (26)",
    "Flute 2 / Piccolo, Contrabassoon, Horn 3, Horn 4 (4)",
    "Trombones, Percussion, Harp and celesta (6)",
  ]
  expect tab.texts(css(".calls em")) == ["30 min waiting"]

  // The amber bar is the Larghetto, at 19:40, on a scale from 19:00 to 21:30.
  amber = css(".calls li:nth-child(2) [data-activity=waiting]")
  expect tab.attribute(amber, "x") == "1180" and tab.attribute(amber, "width") == "30"
  expect tab.attribute(css(".calls li:nth-child(2) svg"), "viewBox") == "1140 0 150 1"
}

// This is README.md's example.
test "a move lets the trombones go home sooner" {
  tab = open_planner()
  trombones = css(".calls li", showing: "Trombones")
  expect tab.has_text(trombones, "19:00–21:05") and helpers.total(tab) == "27 h 35 min"
  expect helpers.selection(tab) == "20:40 IV. Finale"
  if each(true, false) {
    press_keys(tab, "alt+up alt+up")
  } else {
    for _ in 0..2 { tab.click("Earlier") }
  }

  expect helpers.selection(tab) == "19:30 IV. Finale"
  expect tab.has_text(trombones, "19:00–19:55") and helpers.total(tab) == "24 h"
}

test "a row counts people and not instruments, and a day shows each of its sessions" {
  tab = open_planner()
  select(tab, "movement-8")
  expect tab.is_visible("25 min · 30 playing · 0 waiting")
  select(tab, "thursday")
  expect tab.is_visible("2 h 10 min · 40 playing · 3 waiting")
  expect tab.texts(css(".calls h2"))
    == ["Calls for Thursday afternoon", "Calls for Thursday evening"]
}

test "the keys alone can find out whose a lamp is, and how long they wait" {
  tab = open_planner()
  tab.press_in(css("[role=tree]"), "home")
  press_keys(tab, "tab enter")
  expect tab.is_visible("Ingrid Solheim, Trombone 1: plays 55 min, waits 55 min")
}

test "all that a row's lamps tell the pointer is written out for the keys" {
  set_time_limit(120s)
  tab = open_planner()
  tab.press_in(css("[role=tree]"), "home")
  press_keys(tab, "tab enter")

  for id in ["monday", "monday_evening", "work-1", "movement-1", "movement-2"] {
    tips = Player.all.filter_map(
      player => tab.attribute(helpers.row(id, "[data-player={player.name}]"), "data-tip")
    )
    expect tips.size == 43 and tab.texts(css(".inspector details li")) == tips
    tab.press_in(css("[role=tree]"), "down")
  }
}
