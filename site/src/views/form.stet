// A dialog with fields to fill in. It closes once they're saved, and gives the reason if they're
// refused.
import widgets/dialog
import ../plan
import ../rules/typed { Mistake }
import ../rules/week { Refusal }

// A stray click outside doesn't throw away what's been entered.
pub view Form(
  heading: Str,
  save: later nonblocking fn() fails Mistake | Refusal,
  children: view(),
  on.close,
) {
  var reason: Text? = none

  fn submit() {
    save() catch error {
      @reason = match error {
        Mistake(mistake) => mistake.reason()
        Refusal(refusal) => refusal.reason(plan.soloist)
      }

      return
    }

    on.close()
  }

  <dialog.AlertDialog aria-label={heading} on.close={on.close()}>
    <form on.submit={submit()}>
      <h2>{heading}</h2>
      children()
      <footer>
        if @reason is some(it) { <p role="alert" data-verdict="refused">{it}</p> }
        <button type="button" on.click={on.close()}>"Cancel"</button>
        <button class="primary">"Save"</button>
      </footer>
    </form>
  </dialog.AlertDialog>
}
