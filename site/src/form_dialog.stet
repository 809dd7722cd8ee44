// The frame round the forms for a guest, a dish, a table and a circle.
import widgets/dialog

// `remove_label` is none for something new, and `other_button` is then drawn in Remove's place.
// Remove closes the form even if it's refused. Closing after Save is left to `on.save`, since a
// form that's refused stays open, so that what was typed can still be read.
pub view FormDialog(
  title: Str,
  remove_label: Text?,
  can_save: Bool = true,
  on.save,
  on.remove,
  on.close,
  other_button: view(),
  children: view(),
) {
  fn remove() {
    on.remove()
    on.close()
  }

  <dialog.Dialog aria-label={title} on.close={on.close()}>
    <form on.submit={on.save()}>
      <h2>{title}</h2>
      children()
      <footer>
        if remove_label is some(label) {
          <button type="button" class="ghost danger apart" on.click={remove()}>{label}</button>
        } else {
          other_button()
        }
        <button type="button" on.click={on.close()}>"Cancel"</button>
        <button class="primary" disabled={not can_save}>"Save"</button>
      </footer>
    </form>
  </dialog.Dialog>
}
