// A dialog with fields to fill in, which gives the reason if they're refused.
import widgets/dialog

// A stray click outside doesn't throw away what's been entered.
pub view Form(heading: Str, reason: Text?, children: view(), on.save, on.close) {
  <dialog.AlertDialog aria-label={heading} on.close={on.close()}>
    <form on.submit={on.save()}>
      <h2>{heading}</h2>
      children()
      <footer>
        if reason is some(it) { <p role="alert" data-verdict="refused">{it}</p> }
        <button type="button" on.click={on.close()}>"Cancel"</button>
        <button class="primary">"Save"</button>
      </footer>
    </form>
  </dialog.AlertDialog>
}
