// A dialog that holds one form, with a place to say why it was turned down.
import widgets/dialog

pub view FormDialog(
  title: Str,
  accept: Str,
  problem: Text?,
  children: view(),
  on.accept,
  on.close,
  is_risky: Bool = false,
) {
  <dialog.Dialog aria-label={title} on.close={on.close()}>
    <h2>{title}</h2>
    <form on.submit={on.accept()}>
      children()
      if problem is some(message) { <p class="alert danger problem" role="alert">{message}</p> }
      <footer>
        <button type="button" on.click={on.close()}>"Cancel"</button>
        <button class={if is_risky { "danger" } else { "primary" }}>
          {accept}
        </button>
      </footer>
    </form>
  </dialog.Dialog>
}
