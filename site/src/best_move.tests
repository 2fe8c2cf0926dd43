// Make the best move, as it's met on the page.
import json
import test_tabs { css, wait }
import ./helpers { has_stored, open_planner, store_week, total }
import ./rules/calendar { Session }
import ./rules/changes { Place }
import ./rules/effect { Effect }
import ./rules/first_draft { first_draft, sample_week }
import ./rules/sample { Sample }
import ./rules/timetable { PartMinutes }
import ./rules/week { Week }

with test_tabs

test "the best move lets the strings go before the serenade" {
  tab = open_planner()
  tab.click("Make the best move")
  expect total(tab) == "18 h 50 min"
  expect helpers.order(tab, 8)[7] == "15:40 Andante"
}

test "taking the best move each time ends with nobody waiting" {
  set_time_limit(120s)
  tab = open_planner()
  expect tab.count(css(".board [data-glow=waiting]")) > 0
  for _ in 0..7 { tab.press("alt+b") }
  expect helpers.total(tab) == "Nobody waits" and tab.is_disabled("Make the best move")
  expect tab.is_visible(css(".total.nobody"))
  expect tab.count(css(".board [data-glow=waiting]")) == 0
}

test "seven best moves leave nobody waiting, and the harp still has Monday off" {
  set_time_limit(120s)
  tab = open_planner()
  for _ in 0..6 { tab.press("alt+b") }
  expect total(tab) == "30 min"
  tab.press("alt+b")
  expect helpers.news(tab)
    == "Moved Ravel Mother Goose Suite to Thursday afternoon at 14:45: 30 min less waiting, 3 calls dropped."
  expect total(tab) == "Nobody waits"
  tab.click("Call sheet")
  tab.type(css(".call-sheet input"), "harp")
  wait(1s)
  expect tab.texts(css("tbody td"))[1..3] == ["Harp", "Off"]
}

table crowded_order(session: Session) -> List<(Sample, PartMinutes)> {
  :monday_evening     => [(:ravel_2, 25), (:brahms_3, 25), (:ravel_3, 45), (:ravel_1, 15)]
  :tuesday_afternoon  => []
  :tuesday_evening    => [(:brahms_1, 30), (:strauss, 20)]
  :thursday_afternoon => [(:brahms_4, 25), (:brahms_1, 40), (:beethoven_3, 45)]
  :thursday_evening   => [(:brahms_4, 30), (:brahms_2, 30), (:ravel_4, 30), (:ravel_5, 20), (:ravel_5, 15)]
  :friday_morning     => [(:beethoven_2, 30), (:beethoven_1, 40), (:beethoven_1, 30), (:brahms_4, 25), (:strauss, 25)]
}

test "the best move doesn't call people to an empty afternoon to save 30 minutes" {
  crowded = sample_week(crowded_order)
  tab = open_planner()
  store_week(tab, crowded)
  tab.reload()
  expect total(tab) == "30 min"
  tab.click("Make the best move")
  expect helpers.news(tab) == "No single move would cut the waiting without adding a call."
  expect has_stored(tab, crowded) and tab.is_disabled("Undo")
}

test "the best move keeps a session off that another tab gave while this one was asleep" {
  // The first draft's best move would bring the Strauss back to Tuesday, and three people with it.
  tab = open_planner()
  var theirs = first_draft()
  theirs.apply(:move([6], Place { session: :thursday_evening, before: none }))
  store_week(tab, theirs, is_heard: false)

  tab.click("Make the best move")
  ours = json.decode<Week>(tab.stored(:unsent, "week") else panic("nothing was saved"))
  made = Effect.between(theirs, ours)
  expect made.calls_added == 0 and made.waiting < 0
}
