// A dialog that asks before Escape, or a click outside it, throws away what was typed.
import form_state
import widgets/dialog { Dialog }
import ./days

// `form_id` is the id of the form inside it.
pub view FormDialog(label: Str, form_id: Str, on.close, children: view()) {
  // A form goes by the device's date as it opens, even if the device has only just woken.
  task read_the_date { days.catch_up() }

  fn dismiss() {
    if form_state.is_dirty(form_id) {
      is_sure = await dialog.confirm(
        "Discard what you've typed?",
        accept: "Discard it",
        decline: "Keep editing",
        is_destructive: true,
      )
      if not is_sure { return }
    }

    await on.close()
  }

  <Dialog aria-label={label} on.close={await dismiss()}>children()</Dialog>
}
