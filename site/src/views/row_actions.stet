// The buttons that act on the selected work or movement.
import icons { Icon }
import widgets/menus
import ../dialogs
import ../plan
import ../rearranging
import ../rules/advice { best_place }
import ../rules/calendar { Session }
import ../rules/changes { Share }
import ../rules/forecast { forecast }
import ../rules/moves { Target, join_to, move_to, other_parts, whole }
import ../rules/outline { Row }
import ../rules/time_text { clock }
import ../rules/unplaced_rows { unplaced_id, unplaced_title }
import ../selection
import ./choice { Choice }

pub view RowActions(row: Row) {
  <div class="actions">
    <button
      class="small"
      data-tip="Move earlier"
      data-tip-keys="Alt+↑"
      disabled={not row.is_placed()}
      on.click={rearranging.step(:earlier)}
    >
      <Icon name={icons.arrow_up}/>"Earlier"
    </button>
    <button
      class="small"
      data-tip="Move later"
      data-tip-keys="Alt+↓"
      disabled={not row.is_placed()}
      on.click={rearranging.step(:later)}
    >
      <Icon name={icons.arrow_down}/>"Later"
    </button>
    <menus.Menu id="move-menu" class="small">
      view label() { "Move to…" }
      if row.overlong_share() is some(share) {
        <SplitFirst share={share}/>
      } else {
        for session in Session.all {
          if row.session != session {
            <Destination
              row={row}
              title={session.title()}
              target={:at(best_place(plan.week, session, whole(row)))}
            />
          }
        }
      }
      <Destination row={row} title={unplaced_title} target={:unplaced}/>
    </menus.Menu>
    if row.level == :movement {
      <button class="small" on.click={dialogs.begin_split()}>
        <Icon name={icons.scissors}/>"Split…"
      </button>
      <JoinMenu row={row}/>
    }
  </div>
}

view Destination(row: Row, title: Str, target: Target) {
  change = move_to(row, target, plan.week.parts) else return

  <menus.MenuItem on.click={rearranging.move(row, target)}>
    <Choice title={title} outcome={forecast(plan.week, change)}/>
  </menus.MenuItem>
}

// Every session would refuse these minutes, so the menu says why once, and offers the way on.
view SplitFirst(share: Share) {
  fn split() {
    selection.select(unplaced_id(:movement, share.movement))
    dialogs.begin_split()
  }

  <menus.MenuItem on.click={split()}>
    <Choice
      title="Use Split… to place {share.movement.title} in parts"
      outcome={:refused(:too_long(share.minutes))}
    />
  </menus.MenuItem>
}

view JoinMenu(row: Row) {
  live others = other_parts(row, plan.rows)

  <menus.Menu id="join-menu" class="small" disabled={@others.is_empty()}>
    view label() { <Icon name={icons.merge}/>"Join…" }
    for timed in @others key timed.part.id {
      <menus.MenuItem on.click={rearranging.join(row, timed.part)}>
        <Choice
          title="Add to the {timed.part.minutes} min on {timed.part.session.title()} at {clock(timed.start)}"
          outcome={forecast(plan.week, join_to(row, timed.part))}
        />
      </menus.MenuItem>
    }
  </menus.Menu>
}
