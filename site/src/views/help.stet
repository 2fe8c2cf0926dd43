// The house rules, and the keys.
import widgets/dialog
import widgets/shortcuts
import ../commands
import ../plan
import ../rules/timetable { break_minutes, longest_stretch }
import ../rules/week_hours { shortest_gap }

pub view Help(on.close) {
  <dialog.Dialog aria-label="Rules and keys" on.close={on.close()}>
    <div class="stack">
      <h2>"House rules"</h2>
      <ul>
        <li>
          "In each session, players are called for their first movement and released after their last."
        </li>
        <li>
          "Waiting is the time that they sit out in between. It's added up over everyone, so three trombones who wait 20 minutes make an hour."
        </li>
        <li>
          "After at most {longest_stretch} minutes there's a break of {break_minutes}. It comes between movements, and isn't counted as waiting."
        </li>
        <li>
          "No session may overrun, and a concerto can't be rehearsed while {plan.soloist.name} is away."
        </li>
        <li>
          "To change a session's start or end, select it and choose Hours…. A day's two sessions have to be at least {shortest_gap} minutes apart."
        </li>
        <li>
          "No part in a session may be longer than {longest_stretch} minutes. Minutes that are in no session stand under Not yet placed, and call nobody."
        </li>
        <li>
          "Minutes that you add to the program go there. Those that you cut come from there first, and then from the latest parts in the week."
        </li>
      </ul>
      <h2>"Keys"</h2>
      <p>"In the outline, ↑ and ↓ choose a row, and ← and → fold and unfold it."</p>
      <shortcuts.Sheet commands={commands.all()}/>
      <button on.click={on.close()}>"Close"</button>
    </div>
  </dialog.Dialog>
}
