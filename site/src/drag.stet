// A row that's being dragged. The week isn't touched until the drop, so there's nothing for a
// canceled drag to undo.
//
// A row that's only picked up changes nothing, and the outline stays still. Four places keep that
// rule: the stages here, the distances in travel.stet, the `on.touchend` in views/board.stet, and
// the scroll margin under "Dragging" in styles/board.css.
import browser
import page
import extra/sortable/dragging
import ./focus
import ./plan
import ./rearranging
import ./rules/changes { Change }
import ./rules/forecast { Forecast, forecast }
import ./rules/moves { Target, landing, move_to }
import ./rules/outline { Row }
import ./rules/timetable { Timed }
import ./selection
import ./travel { Travel }

// `inside` is the top of what a row holds.
pub type Side = above | inside | below

pub data Aim { row_id: Text, side: Side }

// A row that's `held` has been picked up, but is aimed nowhere until it's `carried` off. The stage
// is `released` from the drag's end until the next press, since a finger's touchend comes after it.
pub type Stage = idle | held(id: Text) | carried(id: Text, aim: Aim?) | released

pub var stage = Stage.idle
var travel = Travel(0.0)

live gesture = dragging.drag<Text>(
  on.lift: lift(value),
  on.follow: follow(),
  on.drop: drop(),
  on.cancel: release(),
)

live dragged_id: Text? = if @stage is :held(it) | :carried(it, _) { it } else { none }
live aim: Aim? = if @stage is :carried(_, it) { it } else { none }

pub live is_under_way = @dragged_id is not none
pub live pointer = @gesture.pointer

// The row that's being dragged. Another tab may take it away meanwhile.
pub live dragged: Row? = if @dragged_id is some(id) { plan.row_with(id) } else { none }

// What a drop would do now. It's none if it would do nothing.
pub live outcome = forecast_drop()

// The week as it would be after a drop, or else as it is.
pub live preview = if @outcome is some(:allowed(week, _)) { week } else { plan.week }

// Where the row would start. It's none unless a drop would put it in a session.
pub live lands_at: Timed? = if @outcome is some(:allowed(week, _))
    and aimed_change() is some(change) {
  landing(change, plan.week.parts, week)
} else {
  none
}

// Whether this row is the one being dragged, or one of its movements.
pub fn includes(row: Row) -> Bool {
  @dragged_id is some(id) and (row.id == id or row.parent == id)
}

// Where this row shows the line that marks the drop, if it does. What's sent back goes in program
// order, so that's marked at the heading.
pub fn marked_side(row: Row) -> Side? {
  if @outcome is none { return none }
  if not row.is_placed() {
    return if row.level == :unplaced and aimed_target() is some(:unplaced) { :inside } else { none }
  }

  if @aim is some(aim) and aim.row_id == row.id { aim.side } else { none }
}

pub fn press(row: Row, event: PointerEvent) {
  // A second finger may press a row during a drag, so only one that's over is forgotten.
  if @stage is :released { @stage = :idle }
  if row.is_movable() and @gesture.begin(row.id, event.handle) { @travel = Travel(event.client_y) }
}

fn lift(id: Str) {
  selection.select(id)
  @stage = :held(id)
  if document.query_selector("div.board") is some(board) { @gesture.capture_in(board) }
  follow()
}

fn follow() {
  @travel.reach(@pointer.y)
  if @travel.is_more_than_a_slip() and copy @dragged_id is some(id) {
    @stage = :carried(id, aim_at(@pointer))
  }
}

fn drop() {
  if copy @dragged is some(row) and aimed_target() is some(target) { rearranging.move(row, target) }
  release()
}

fn release() {
  @stage = :released

  // The card that had the focus is about to go.
  focus.to_outline()
}

task cancel_on_escape {
  run while @is_under_way

  await Window.wait_for_key("Escape")
  @gesture.stop()
  release()
}

task scroll_at_edges {
  run while @is_under_way

  board = document.query_selector("div.board") else return
  var last_frame = await Window.next_frame()
  loop {
    now = await Window.next_frame()
    box = board.get_bounding_client_rect()
    if @stage is :carried(_, _) and @travel.is_toward_edge(@pointer.y, box.top, box.bottom) {
      @gesture.scroll_near_edges(board, now - last_frame)
    }

    last_frame = now

    // The rows may have moved under a pointer that's still.
    follow()
  }
}

// A point on a break aims at the row after it, and one past the last row aims below that.
fn aim_at(point: dragging.Point) -> Aim? {
  board = try page.rect(".board")
  if not (board.x <= point.x <= board.x + board.width
      and board.y <= point.y <= board.y + board.height) {
    return none
  }

  var nearest: Aim? = none
  for row in plan.rows {
    box = page.rect("[data-row={row.id}]") else continue
    nearest = Aim { row_id: row.id, side: side_of(row, point.y < box.y + box.height / 2.0) }
    if point.y < box.y + box.height { break }
  }

  nearest
}

fn side_of(row: Row, is_upper_half: Bool) -> Side {
  if not row.is_movable() { return :inside }
  if is_upper_half { return :above }
  is_open = page.rect("[data-row={row.id}][aria-expanded=true]") is not none
  if is_open { :inside } else { :below }
}

fn aimed_target() -> Target? {
  aimed = try @aim
  row = try plan.row_with(aimed.row_id)
  place = if aimed.side == :below { moves.below(row, plan.week.parts) } else { moves.above(row) }
  if place is some(it) { :at(it) } else { :unplaced }
}

fn aimed_change() -> Change? { move_to(try @dragged, try aimed_target(), plan.week.parts) }

fn forecast_drop() -> Forecast? { forecast(plan.week, try aimed_change()) }
