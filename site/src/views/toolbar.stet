// The buttons that act on the whole week.
import icons { Icon }
import ../plan
import ../rules/first_draft { first_draft }
import ./help { Help }

pub view Toolbar() {
  var shows_help = false

  if @shows_help { <Help on.close={@shows_help = false}/> }
  <div class="row end tools">
    <button class="ghost icon" aria-label="Rules and keys" data-tip="Rules and keys" on.click={@shows_help = true}><Icon name={icons.circle_question_mark}/></button>
    <button
      class="ghost icon"
      aria-label="Undo"
      data-tip="Undo"
      disabled={not plan.can_undo}
      on.click={plan.take_back()}
    >
      <Icon name={icons.undo_2}/>
    </button>
    <button
      class="ghost icon"
      aria-label="Redo"
      data-tip="Redo"
      disabled={not plan.can_redo}
      on.click={plan.redo()}
    >
      <Icon name={icons.redo_2}/>
    </button>
    <button class="ghost" disabled={plan.week == first_draft()} on.click={plan.start_over()}>
      "Start over"
    </button>
    <button
      class="primary"
      data-tip="Makes the one move that saves the most waiting"
      disabled={plan.waiting == 0}
      on.click={plan.make_best_move()}
    >
      <Icon name={icons.sparkles}/>"Make the best move"
    </button>
  </div>
}
