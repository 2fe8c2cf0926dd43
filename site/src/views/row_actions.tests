import test_tabs { css }
import ../helpers { news, open_planner, order, press_keys, select }

with test_tabs

test "the buttons move the selected row a step" {
  tab = open_planner()
  tab.click("Earlier")
  expect order(tab, 3)[2] == "20:00 IV. Finale"
  tab.click("Later")
  expect order(tab, 4)[3] == "20:40 IV. Finale"
  select(tab, "monday")
  expect not tab.is_visible("Earlier")
}

test "the menu says what each session would do, and moves a row past those that refuse it" {
  tab = open_planner()
  select(tab, "movement-10")
  tab.press("alt+m")
  expect tab.texts(css(".choice small")) == [
    "The concerto needs Mira Castellan, who is away on Monday evening.",
    "The concerto needs Mira Castellan, who is away on Tuesday afternoon.",
    // Six people stop waiting for 30 minutes, but the soloist sits out The Fairy Garden.
    "2 h 45 min less waiting",
    "The concerto needs Mira Castellan, who is away on Thursday evening.",
    "2 h 35 min less waiting",
    "3 h less waiting",
  ]
  press_keys(tab, "end up enter")
  expect news(tab)
    == "Moved Beethoven II. Larghetto to Friday morning at 11:50: 2 h 35 min less waiting."
  expect tab.is_focused(css("[role=tree]"))
}

test "a session can be emptied, and filled again" {
  tab = open_planner()
  select(tab, "work-15")
  tab.click("Later")
  select(tab, "thursday_evening")
  expect tab.is_visible("Nothing is rehearsed, so everyone has this session off.")
  expect tab.texts(helpers.row("thursday_evening", ".minutes")) == ["150 min free"]
  tab.drag(helpers.row("movement-6", ".title"), helpers.row("thursday_evening", ".title"))
  expect tab.texts(helpers.row("movement-6", ".start")) == ["19:00"]
}

test "the parts of a split movement can be joined, where there's room" {
  tab = open_planner()
  tab.click("Join…")
  expect tab.texts(css(".choice small")) == ["3 h 35 min less waiting", "3 h 35 min less waiting"]
  tab.click(css("[role=menuitem]", showing: "Add to the 30 min on Monday evening at 19:00"))
  expect tab.texts(helpers.row("movement-1", ".minutes")) == ["55 of 80 min"]
  expect tab.count(css("[data-level=movement]")) == 18

  tab.press("alt+j")
  tab.click(css("[role=menuitem]"))
  expect tab.texts(helpers.row("movement-19", ".minutes")) == ["80 min"]
  expect tab.is_disabled("Join…")

  select(tab, "movement-15")
  tab.click("Join…")
  tab.click(css("[role=menuitem]"))
  expect tab.has_text(css(".toast"), "Tuesday evening would run 5 min past 21:30")
  expect tab.texts(helpers.row("movement-15", ".minutes")) == ["40 of 70 min"]
}

test "the menu moves a row to its best place, which needn't be the session's end" {
  // At any later place on Friday, someone would sit through the Pavane.
  tab = open_planner()
  select(tab, "movement-5")
  tab.click("Move to…")
  tab.click(css("[role=menuitem]", showing: "Friday morning"))

  // The strings and the harp no longer sit through Tuesday's 25 minutes of Strauss.
  expect news(tab) == "Moved Ravel I. Pavane to Friday morning at 10:00: 8 h 45 min less waiting."
}

test "the menu gives the calls that a move adds and drops, and doesn't color it as a gain" {
  tab = open_planner()
  select(tab, "movement-19")
  tab.click("Move to…")
  offer = css(".choice:has([data-verdict=worse])", showing: "Thursday evening")
  expect tab.texts(offer) == ["Thursday evening 2 h less waiting, 3 calls added, 3 calls dropped"]
  tab.click(offer)
  expect news(tab)
    == "Moved Brahms IV. Finale to Thursday evening at 19:40: 2 h less waiting, 3 calls added, 3 calls dropped."
}

test "the sentence after a move, Undo, Redo and Start over gives the harp's call" {
  tab = open_planner()
  select(tab, "movement-5")
  tab.click("Move to…")
  tab.click(css("[role=menuitem]", showing: "Thursday evening"))
  expect news(tab)
    == "Moved Ravel I. Pavane to Thursday evening at 19:40: 8 h 45 min less waiting, 1 call added."
  tab.click("Undo")
  expect news(tab) == "Undone: 8 h 45 min more waiting, 1 call dropped."
  tab.click("Redo")
  expect news(tab) == "Redone: 8 h 45 min less waiting, 1 call added."
  helpers.erase(tab, "Start over")
  expect news(tab) == "Back to the first draft: 8 h 45 min more waiting, 1 call dropped."
}

test "a join gives the call that it drops, in the menu and afterwards" {
  tab = open_planner()
  select(tab, "movement-14")
  tab.click("Join…")
  expect tab.texts(css(".choice [data-verdict=better]"))
    == ["2 h 15 min less waiting, 1 call dropped"]
  tab.click(css("[role=menuitem]"))
  expect news(tab)
    == "Joined Ravel V. The Fairy Garden on Friday morning at 10:00: 2 h 15 min less waiting, 1 call dropped."
}
