// What a person can ask of the week, and what each request does, selects and says.
import ./calendar { Session }
import ./changes { Change }
import ./edits { Edit, why_sent_back }
import ./first_draft { first_draft, first_selection }
import ./moves { landing }
import ./outline { Row }
import ./sentences { new_hours, sentence_for }
import ./time_text { clock }
import ./timetable { Part, Timed }
import ./unplaced_rows { unplaced_id, unplaced_title }
import ./week { Week }
import ./week_hours { Hours }

// What the person is doing to a row. Its Change doesn't say, since moving and splitting minutes
// that aren't yet placed both just place them.
pub type Verb = move | split(minutes: Int) | join

pub type Request =
  | rearrange(row: Row, verb: Verb, change: Change)
  | set_hours(session: Session, hours: Hours)
  | edit_program(Edit)
  | start_over

// Saving a form just as it was opened is no step of Undo.
pub fn Request.is_idle(self, week: Week) -> Bool {
  match self {
    :set_hours(session, hours) => hours == week.hours.of(session)
    :edit_program(it) => it.applied_to(week.program) == week.program
    :rearrange(_, _, _) | :start_over => false
  }
}

// What a request did. `landed` is the part that a rearrangement left in a session, and `sent_back`
// has those that an edit took from an absent soloist's sessions.
pub type Receipt {
  request: Request,
  pub readonly before: Week,
  after: Week,
  landed: Timed?,
  sent_back: List<Part>,
}

// Fails, and changes nothing, if the week refuses the request.
pub fn Request.apply_to(self, edit week: Week) -> Receipt {
  before = copy week
  var landed: Timed? = none, sent_back = List<Part>()
  match self {
    :rearrange(_, _, change) => {
      week.apply(change)
      landed = landing(change, before.parts, week)
    }
    :set_hours(session, hours) => week.set_hours(session, hours)
    :edit_program(it) => sent_back = week.adopt(it.applied_to(before.program))
    :start_over => week = first_draft()
  }

  Receipt { request: self, before, after: week, landed, sent_back }
}

// The id of the row that Undo selects, out of the rows as they were. If it's none, Undo selects
// what was selected then.
pub fn Receipt.row_before(self, rows: [Row]) -> Text? {
  match @request {
    :rearrange(row, _, _) => row.id
    :set_hours(session, _) => Text(session.name)
    :edit_program(it) => row_edited(rows, it, @sent_back)
    :start_over => none
  }
}

// The id of the row to select, out of the rows as they are now. If it's none, the selection stays.
pub fn Receipt.row_after(self, rows: [Row]) -> Text? {
  match @request {
    :rearrange(row, _, _) => {
      timed = @landed else return unplaced_id(row.level, row.movements()[0])
      found = rows.first_where(it => it.level == row.level and it.times.has(timed))
        else panic("every part has its rows")
      found.id
    }
    :set_hours(session, _) => Text(session.name)
    :edit_program(it) => row_edited(rows, it, @sent_back)
    :start_over => Text(first_selection)
  }
}

// The last of these rows that an edit is about, since that's where minutes come and go.
fn row_edited(rows: [Row], program_edit: Edit, sent_back: [Part]) -> Text? {
  found: read Row? = rows.last_where(row => match program_edit {
    :put_work(it) | :remove_work(it) => row.level == :work and row.movements()[0].work.id == it.id
    :put_movement(it) | :remove_movement(it) => row.movement()?.id == it.id
    :set_soloist(_) | :clear => sent_back.any(
      part => row.part_ids() == [part.id] or row.id == unplaced_id(:movement, part.movement)
    )
  })

  found?.id
}

pub fn Receipt.sentence(self) -> Text {
  deed: Text = match @request {
    :rearrange(row, verb, _) => "{verb.deed(row)} {@destination()}"
    :set_hours(_, _) => return new_hours(@before, @after).join(" ")
    :edit_program(it) => it.deed(@before.program)
    :start_over => "Back to the first draft"
  }

  text = sentence_for(deed, @before, @after)
  if why_sent_back(@sent_back, @after.program.soloist) is some(why) { "{text} {why}" } else { text }
}

fn Verb.deed(self, row: Row) -> Text {
  match self {
    :move => "Moved {row.full_title()} to"
    :split(minutes) => "Split {minutes} min of {row.full_title()} off to"
    :join => "Joined {row.full_title()} on"
  }
}

fn Receipt.destination(self) -> Text {
  timed = @landed else return unplaced_title
  "{timed.part.session.title()} at {clock(timed.start)}"
}
