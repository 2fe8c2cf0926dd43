// A row that's being dragged. The week isn't touched until the drop, so there's nothing for a
// canceled drag to undo.
import browser
import page
import extra/sortable/dragging
import ./focus
import ./plan
import ./rearranging
import ./rules/changes { Change }
import ./rules/forecast { Forecast, forecast }
import ./rules/moves { Target, landing, move_to }
import ./rules/outline { Row }
import ./rules/timetable { Timed }
import ./selection

// `inside` is the top of what a row holds.
pub type Side = above | inside | below

data Aim { row_id: Text, side: Side }

// A hand that only picks a row up may still slip this many pixels up or down.
const longest_slip = 12.0

// The heights in the window at which the pointer was pressed, and the farthest that it's been
// since.
data Travel { start: F64 = 0.0, highest: F64 = 0.0, lowest: F64 = 0.0 }

var held_id: Text? = none
var aim: Aim? = none
var travel = Travel {}

// Whether the latest press on a row lifted it. This outlasts the drop.
pub var has_lifted = false

// Until the row has been carried off, it's aimed nowhere and the outline doesn't scroll.
live is_carried =
  max(@travel.start - @travel.highest, @travel.lowest - @travel.start) > longest_slip

pub live gesture = dragging.drag<Text>(
  on.lift: lift(value),
  on.follow: follow(),
  on.drop: drop(),
  on.cancel: let_go(),
)

pub live held: Row? = if @held_id is some(id) { plan.row_with(id) } else { none }

// What a drop would do now. It's none if it would do nothing.
pub live outcome = forecast_drop()

// The week as it would be after a drop, or else as it is.
pub live preview = if @outcome is some(:allowed(week, _)) { week } else { plan.week }

// Where the row would start. It's none unless a drop would put it in a session.
pub live lands_at: Timed? = if @outcome is some(:allowed(week, _))
    and aimed_change() is some(change) {
  landing(change, plan.week.parts, week)
} else {
  none
}

pub fn press(row: Row, event: PointerEvent) {
  @has_lifted = @gesture.is_lifted
  if row.is_movable() and @gesture.begin(row.id, event.handle) {
    @travel = Travel { start: event.client_y, highest: event.client_y, lowest: event.client_y }
  }
}

// Where this row shows the line that marks the drop, if it does. What's sent back goes in program
// order, so that's marked at the heading.
pub fn marked_side(row: Row) -> Side? {
  if @outcome is none { return none }
  if not row.is_placed() {
    return if row.level == :unplaced and aimed_target() is some(:unplaced) { :inside } else { none }
  }

  if @aim is some(aim) and aim.row_id == row.id { aim.side } else { none }
}

pub fn carries(row: Row) -> Bool { @held_id is some(id) and (row.id == id or row.parent == id) }

fn lift(id: Str) {
  selection.select(id)
  @held_id = Text(id)
  @has_lifted = true
  if document.query_selector("div.board") is some(board) { @gesture.capture_in(board) }
  follow()
}

fn follow() {
  @travel.highest = min(@travel.highest, @gesture.pointer.y)
  @travel.lowest = max(@travel.lowest, @gesture.pointer.y)
  if @is_carried { @aim = aim_at(@gesture.pointer) }
}

fn drop() {
  if copy @held is some(row) and aimed_target() is some(target) { rearranging.move(row, target) }
  let_go()
}

fn let_go() {
  @held_id = none
  @aim = none

  // The card that had the focus is about to go.
  focus.to_outline()
}

task cancel_on_escape {
  run while @held_id is not none

  await Window.wait_for_key("Escape")
  @gesture.stop()
  let_go()
}

task scroll_at_edges {
  run while @held_id is not none

  board = document.query_selector("div.board") else return
  var last_frame = await Window.next_frame()
  loop {
    now = await Window.next_frame()
    if is_carried_to_edge(board.get_bounding_client_rect()) {
      @gesture.scroll_near_edges(board, now - last_frame)
    }

    last_frame = now

    // The rows may have moved under a pointer that's still.
    follow()
  }
}

// A row may have been near an edge all along, so it has to come over halfway to the nearer one.
fn is_carried_to_edge(board: DOMRect) -> Bool {
  y = @gesture.pointer.y
  @is_carried
    and if y < board.y + board.height / 2.0 {
      y < (@travel.lowest + board.top) / 2.0
    } else {
      y > (@travel.highest + board.bottom) / 2.0
    }
}

// A point on a break aims at the row after it, and one past the last row aims below that.
fn aim_at(point: dragging.Point) -> Aim? {
  board = try page.rect(".board")
  if not (board.x <= point.x <= board.x + board.width
      and board.y <= point.y <= board.y + board.height) {
    return none
  }

  var nearest: Aim? = none
  for row in plan.rows {
    box = page.rect("[data-row={row.id}]") else continue
    nearest = Aim { row_id: row.id, side: side_of(row, point.y < box.y + box.height / 2.0) }
    if point.y < box.y + box.height { break }
  }

  nearest
}

fn side_of(row: Row, is_upper_half: Bool) -> Side {
  if not row.is_movable() { return :inside }
  if is_upper_half { return :above }
  is_open = page.rect("[data-row={row.id}][aria-expanded=true]") is not none
  if is_open { :inside } else { :below }
}

fn aimed_target() -> Target? {
  aimed = try @aim
  row = try plan.row_with(aimed.row_id)
  place = if aimed.side == :below { moves.below(row, plan.week.parts) } else { moves.above(row) }
  if place is some(it) { :at(it) } else { :unplaced }
}

fn aimed_change() -> Change? { move_to(try @held, try aimed_target(), plan.week.parts) }

fn forecast_drop() -> Forecast? { forecast(plan.week, try aimed_change()) }
