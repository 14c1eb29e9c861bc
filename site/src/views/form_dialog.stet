// The frame that every form has.
import widgets/dialog

// A click outside doesn't close it, so that a slip can't lose what has been typed.
pub view FormDialog(title: Str, problem: Str?, on.save, on.close, children: view()) {
  <dialog.AlertDialog role="dialog" aria-label={title} class="form-dialog" on.close={on.close()}>
    <form on.submit={on.save()}>
      <h2>{title}</h2>
      children()
      if problem is some(message) { <p class="alert danger" role="alert">{message}</p> }
      <footer>
        <button type="button" on.click={on.close()}>"Cancel"</button>
        <button class="primary">"Save"</button>
      </footer>
    </form>
  </dialog.AlertDialog>
}
