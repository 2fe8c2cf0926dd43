// The buttons that act on the whole week.
import icons { Icon }
import ../dialogs
import ../history
import ../plan
import ../rearranging
import ./help { Help }

pub view Toolbar() {
  var shows_help = false

  if @shows_help { <Help on.close={@shows_help = false}/> }
  <div class="row end tools">
    <Tool name="Rules and keys" on.click={@shows_help = true}>
      <Icon name={icons.circle_question_mark}/>
    </Tool>
    <button
      class="ghost"
      data-tip="Brings back the sample program and its first draft"
      disabled={plan.is_first_draft}
      on.click={dialogs.begin_erase(:week)}
    >
      "Start over"
    </button>
    <Tool name="Undo" disabled={not history.can_undo} on.click={history.undo()}>
      <Icon name={icons.undo_2}/>
    </Tool>
    <Tool name="Redo" disabled={not history.can_redo} on.click={history.redo()}>
      <Icon name={icons.redo_2}/>
    </Tool>
    <button
      class="primary"
      aria-label="Make the best move"
      data-tip="Makes the one move that saves the most waiting without adding a call"
      disabled={plan.waiting == 0}
      on.click={rearranging.make_best_move()}
    >
      <Icon name={icons.sparkles}/><span class="wide-only">"Make the best move"</span>
    </button>
  </div>
}

view Tool(name: Str, children: view(), ...button) {
  <button class="ghost icon" aria-label={name} data-tip={name} ...>children()</button>
}
