// The outline, with a strip of lamps beside every row.
import extra/tree_view
import extra/viewers/trees
import ../drag
import ../plan
import ../rules/outline { Row }
import ../selection
import ./lamps { SectionNames }
import ./row_cells { BreakLine, RowCells }

pub view Board() {
  live outline = trees.from_records(plan.rows, item_for, row => row.parent)
  live tree = tree_view.tree(
    @outline,
    selected: selection.row.id,
    selects_branches: true,
    on.select: selection.select(value),
  )

  live current_id = @tree.row(@tree.shown.current).id

  // The selection follows the arrow keys, so that the row they're on is the one that gets moved.
  task follow_keys {
    restart on @current_id

    selection.select(@current_id)
  }

  <div
    class="board"
    class.dragging={drag.dragged is not none}
    class.refusing={drag.outcome is some(:refused(_))}
    on.touchmove={if drag.is_under_way { event.prevent_default() }}
  >
    <div class="cells headings">
      <span class="what">"Day, session, work and movement"</span>
      <span class="start">"Start"</span>
      <SectionNames/>
      <span class="wait">"Waiting"</span>
    </div>
    <tree_view.Rows tree={@tree} label="Rehearsal week">
      view row(it) {
        if plan.row_with(it.id) is some(row) {
          if row.break_before() is some(end) { <BreakLine end={end}/> }
          <tree_view.TreeRow
            tree={@tree}
            row={it}
            data-row={row.id}
            data-level={row.level.name}
            data-drop={drag.marked_side(row)?.name}
            class.dragged={drag.includes(row)}
            on.pointerdown={drag.press(row, event)}
            // Or else a finger that only held the row would click it, which scrolls to it.
            // drag.stet has the rest of this rule.
            on.touchend={if drag.stage is not :idle { event.prevent_default() }}
          >
            <RowCells row={row}/>
          </tree_view.TreeRow>
        }
      }
    </tree_view.Rows>
  </div>
}

fn item_for(row: Row) -> trees.Item {
  trees.Item { id: row.id, label: row.title, starts_open: true }
}
