import test_tabs { BrowserTab, css, role }
import ../helpers { call_sheet, move_to, news, open_program, order, select, unplaced }

with test_tabs

fn set_minutes(tab: BrowserTab, movement: Str, minutes: Int) {
  tab.click("Program")
  tab.click("Edit {movement}")
  tab.type("Minutes", "{minutes}")
  tab.click("Save")
  tab.click("Running order")
}

fn toggle(tab: BrowserTab, movement: Str, instrument: Str) {
  tab.click("Edit {movement}")
  tab.click(instrument)
  tab.click("Save")
}

fn add_work(tab: BrowserTab, composer: Str, title: Str) {
  tab.press_in("Add a work", "enter")
  tab.type("Composer", composer)
  tab.type("Title", title)
  tab.press("enter")
}

fn lengths(tab: BrowserTab, ids: [Int]) -> List<Text> {
  ids.flat_map(id => tab.texts(helpers.row("movement-{id}", ".minutes")))
}

test "Finlandia is added, waits to be placed, goes to Thursday evening and outlasts a reload" {
  set_time_limit(120s)
  tab = helpers.open_planner()
  before = call_sheet(tab)
  tab.click("Program")
  add_work(tab, "Sibelius", "Finlandia")
  expect tab.is_focused("Add a movement to Sibelius Finlandia")
  tab.press("enter")
  expect tab.is_focused("Title") and tab.is_checked("Bass trombone")
  tab.type("Title", "Finlandia")
  tab.type("Minutes", "40")
  tab.press_in("Percussion", "space")
  tab.press("enter")
  expect news(tab) == "Added 40 min of Sibelius Finlandia: no change in waiting."
  tab.reload()
  expect tab.is_visible("40 min not yet placed") and call_sheet(tab) == before

  move_to(tab, "unplaced-movement-14", "Tuesday evening")
  expect tab.has_text(css(".toast"), "Tuesday evening would run 5 min past 21:30")
  move_to(tab, "unplaced-movement-14", "Thursday evening")
  expect news(tab)
    == "Moved Sibelius Finlandia to Thursday evening at 19:40: no change in waiting, 4 calls added."
  tab.reload()
  select(tab, "thursday_evening")
  expect tab.has_text(css(".calls li", showing: "Trombones"), "19:40–20:20")
  expect not tab.is_visible(css(".unplaced"))
}

test "minutes that are added to the Pavane aren't placed until they're joined to it" {
  set_time_limit(120s)
  tab = open_program()
  set_minutes(tab, "I. Pavane", 25)
  expect unplaced(tab)[1..] == ["I. Pavane, 10 of 25 min"]
  tab.click("Join…")
  tab.click(css("[role=menuitem]"))
  expect news(tab) == "Joined Ravel I. Pavane on Tuesday afternoon at 14:00: no change in waiting."
  expect order(tab, 8)[5..] == ["14:25 Andante", "15:05 III. Laideronnette", "15:50 II. Tom Thumb"]
  expect tab.texts(css(".break .start"))[1] == "14:50"
}

test "a cut comes first from what's not yet placed, and then from the latest parts" {
  set_time_limit(120s)
  tab = open_program()
  set_minutes(tab, "IV. Finale", 45)
  expect news(tab) == "Changed Brahms IV. Finale: 2 h less waiting, 3 calls dropped."
  expect lengths(tab, [1, 4, 19]) == ["30 of 45 min", "15 of 45 min"]
  tab.click("Undo")
  expect lengths(tab, [1, 4, 19]) == ["30 of 80 min", "25 of 80 min", "25 of 80 min"]

  move_to(tab, "movement-1", "Not yet placed")
  set_minutes(tab, "IV. Finale", 40)
  expect unplaced(tab).is_empty() and lengths(tab, [1, 4, 19]) == ["25 of 40 min", "15 of 40 min"]
  expect helpers.selection(tab) == "11:10 IV. Finale"
}

test "a change of instruments counts people, and not their instruments" {
  set_time_limit(120s)
  tab = open_program()
  toggle(tab, "III. Laideronnette", "Flute 2")
  expect news(tab) == "Changed Ravel III. Laideronnette: no change in waiting."
  toggle(tab, "III. Laideronnette", "Piccolo")
  expect news(tab) == "Changed Ravel III. Laideronnette: 45 min more waiting."
  toggle(tab, "I. Un poco sostenuto", "Harp")
  expect news(tab) == "Changed Brahms I. Un poco sostenuto: no change in waiting, 2 calls added."
}

test "no join, move or split makes a part of over 90 minutes" {
  set_time_limit(120s)
  tab = open_program()
  why = "would have no break, so none may be longer than 90 minutes."
  set_minutes(tab, "I. Un poco sostenuto", 130)
  tab.click("Join…")
  tab.click(css("[role=menuitem]", showing: "Thursday evening"))
  expect tab.has_text(css(".toast"), "A part of 100 min {why}")
  move_to(tab, "unplaced-movement-10", "Thursday evening")
  expect helpers.selection(tab) == "19:55 I. Un poco sostenuto"
  expect tab.texts(css(".break .start")).has("19:40")

  set_minutes(tab, "I. Un poco sostenuto", 300)
  tab.click("Move to…")
  expect tab.texts(css(".choice small")) == ["A part of 170 min {why}"]
  tab.press("escape")
  tab.click("Split…")
  tab.type("Minutes to move", "95")
  expect tab.texts(css("dialog .choice small")) == List.filled(6, "A part of 95 min {why}")
}

test "Move to… points minutes that are too long to Split…, for a movement or its work" {
  set_time_limit(120s)
  tab = open_program()
  set_minutes(tab, "I. Pavane", 105)
  tab.click("Move to…")
  expect tab.count(css("[role=menuitem]")) == 6 and not tab.has_text(role(:menu), "Split…")
  tab.press("escape")

  set_minutes(tab, "III. Laideronnette", 255)
  select(tab, each("unplaced-movement-4", "unplaced-work-2"))
  tab.press("alt+m")
  expect tab.texts(css("[role=menuitem]")) == [
    "Use Split… to place III. Laideronnette in parts"
      + " A part of 210 min would have no break, so none may be longer than 90 minutes.",
  ]
  tab.press("enter")
  expect tab.is_focused("Minutes to move")
  tab.click(css("input[value=thursday_evening]"))
  tab.click("Split")
  expect news(tab).starts_with("Split 90 min of Ravel III. Laideronnette off to Thursday evening")
  expect unplaced(tab)[2] == "III. Laideronnette, 120 of 255 min"
  expect tab.is_focused(css("[role=tree]"))
}

test "bad entries are refused with the reason, and change nothing" {
  set_time_limit(120s)
  tab = open_program()
  tab.click("Edit I. Pavane")
  for minutes in ["0", "42", "305", "", "-5", "7.5", "ten"] {
    tab.type("Minutes", minutes)
    tab.click("Save")
    expect tab.texts(css("dialog [role=alert]"))
      == ["The minutes have to be from 5 to 300, in steps of 5."]
  }

  tab.type("Minutes", "20")
  tab.click("None")
  tab.click("Save")
  expect tab.is_visible("A movement needs at least one instrument.")
  tab.type("Title", "   ")
  tab.click("Save")
  expect tab.is_visible("The title can't be blank.")
  tab.press("escape")

  add_work(tab, " ", "Finlandia")
  expect tab.is_visible("The composer can't be blank.")
  tab.click("Cancel")

  // Nor is it a step to save a movement as it was.
  tab.click("Edit I. Pavane")
  tab.click("Save")
  expect tab.is_disabled("Undo") and tab.stored(:unsent, "week") is none
}

test "works with the same title stay distinct, and a new name reaches the outline" {
  set_time_limit(120s)
  tab = open_program()
  add_work(tab, "Brahms", "Symphony No. 1")
  tab.press("enter")
  tab.type("Title", "I. Un poco sostenuto")
  tab.type("Minutes", "20")
  tab.click("Save")
  tab.click("Running order")
  move_to(tab, "unplaced-movement-14", "Thursday evening")
  expect tab.is_disabled("Join…") and tab.is_visible(helpers.row("work-20"))

  tab.click("Program")
  tab.click(css(".work:last-of-type header button", text: "Edit"))
  tab.type("Title", "Symphony No. 2")
  tab.click("Save")
  tab.click("Running order")
  expect [15, 20].flat_map(id => tab.texts(helpers.row("work-{id}", ".title")))
    == ["Brahms Symphony No. 1", "Brahms Symphony No. 2"]
}

test "a new movement starts with the instruments of the one before it, if there is one" {
  set_time_limit(120s)
  tab = open_program()
  tab.click("Add a movement to Ravel Mother Goose Suite")
  expect tab.is_checked("Celesta") and tab.is_checked("Timpani") and not tab.is_checked("Piccolo")
  tab.click("Cancel")
  helpers.erase(tab, "New program")
  add_work(tab, "Sibelius", "Finlandia")
  tab.press("enter")
  expect tab.count(css("dialog :checked")) == 0
  tab.click("Whole orchestra")
  expect tab.count(css("dialog :checked")) == 29 and not tab.is_checked("Solo violin")
}

test "a form outlasts another tab's move, but not its edit" {
  set_time_limit(120s)
  (first, second) = (open_program(), open_program())
  first.click("Edit I. Pavane")
  second.press("alt+b")
  expect first.is_visible("Save")
  second.click("Remove Ravel Mother Goose Suite")
  expect not first.is_visible("Save")
}

test "on a phone the program fits, and a form's reason and buttons are in sight" {
  set_time_limit(120s)
  tab = open_program()
  tab.resize(320, 640)
  add_work(tab, "Hindemith", "Kammermusik".repeat(9))
  expect not tab.overflows_horizontally(css("html, .program"))
  for _ in 0..2 { tab.press("enter") }
  expect not tab.overflows_horizontally(css("dialog"))
  for target in [css("dialog [role=alert]"), role(:button, "Save")] {
    box = tab.bounding_box(target)
    expect 0.0 <= box.y and box.y + box.height <= 640.0
  }
}

test "just the parts that need an absent soloist are sent back, and the sentence says why" {
  set_time_limit(120s)
  tab = open_program()
  tab.click("Edit soloist")
  tab.type("Name", "Ada Lund")
  tab.click("Thursday afternoon")
  tab.click("Save")
  expect news(tab)
    == "Changed the soloist: 2 h 15 min less waiting, 3 calls dropped."
      + " 45 min of Beethoven III. Rondo went to Not yet placed, since Ada Lund is away on Thursday afternoon."
  tab.click("Running order")
  expect order(tab, 13)[12] == "14:30 V. The Fairy Garden"
    and helpers.selection(tab) == "III. Rondo"
  move_to(tab, "unplaced-movement-9", "Thursday afternoon")
  expect tab.has_text(
    css(".toast"),
    "The concerto needs Ada Lund, who is away on Thursday afternoon.",
  )

  tab.click("Program")
  toggle(tab, "I. Un poco sostenuto", "Solo violin")
  expect news(tab)
    == "Changed Brahms I. Un poco sostenuto: no change in waiting, 36 calls dropped."
      + " 40 min of Brahms I. Un poco sostenuto went to Not yet placed, since Ada Lund is away on Thursday evening."
  tab.click("Running order")
  expect lengths(tab, [11, 15]) == ["30 of 70 min"]
  expect [1, 3].map(at => unplaced(tab)[at])
    == ["III. Rondo, 45 min", "I. Un poco sostenuto, 40 of 70 min"]
}

test "the soloist needs a name and an instrument, and Start over brings back the sample's" {
  set_time_limit(120s)
  tab = open_program()
  tab.click("Edit soloist")
  for (field, named, text) in [
    ("Name", "soloist's name", "Ada Lund"),
    ("Instrument", "instrument", "Solo cello"),
  ] {
    tab.type(field, " ")
    tab.click("Save")
    expect tab.is_visible("The {named} can't be blank.")
    tab.type(field, text)
  }

  for session in ["Monday evening", "Tuesday evening", "Friday morning"] { tab.click(session) }
  tab.click("Save")
  expect news(tab).ends_with(
    "100 min of 2 movements went to Not yet placed, since Ada Lund is away on Tuesday evening and Friday morning."
  )
  expect tab.texts(css(".soloist small"))
    == ["Solo cello · Away on Tuesday afternoon, Tuesday evening, Thursday evening, Friday morning"]
  helpers.erase(tab, "Start over")
  expect tab.texts(css(".soloist :is(h2, small)")) == [
    "Mira Castellan",
    "Solo violin · Away on Monday evening, Tuesday afternoon, Thursday evening",
  ]
}

test "random edits don't break the page" {
  set_time_limit(120s)
  open_program().run_random_steps(60)
}

test "a work's new title, and its Undo, select the work's last row" {
  set_time_limit(120s)
  tab = open_program()
  tab.click("Edit Ravel Mother Goose Suite")
  tab.type("Title", "Ma mère l'Oye")
  tab.click("Save")
  expect news(tab) == "Changed Ravel Ma mère l'Oye: no change in waiting."
  tab.click("Running order")
  expect helpers.selection(tab) == "10:00 Ravel Ma mère l'Oye"
  select(tab, "monday")
  tab.click("Undo")
  expect helpers.selection(tab) == "10:00 Ravel Mother Goose Suite"
}

test "the strings are named one by one where the violas aren't with them" {
  set_time_limit(120s)
  tab = open_program()
  toggle(tab, "I. Pavane", "Viola")
  expect news(tab) == "Changed Ravel I. Pavane: 1 h 40 min less waiting."
  expect tab.texts(css(".work li small"))[1]
    .ends_with("Harp, Violin I, Violin II, Cello, Double bass")
  tab.click("Running order")
  for (players, call) in [
    ("First violins, Second violins, Cellos, Basses (16)", "14:00–16:05"),
    ("Violas (4)", "14:40–16:05"),
  ] {
    expect tab.has_text(css(".calls li", showing: players), call)
  }
}
