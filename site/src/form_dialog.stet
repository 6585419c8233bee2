// A dialog that asks before Escape, or a click outside it, throws away what was typed.
import form_state
import widgets/dialog { Dialog }

// `form_id` is the id of the form inside it.
pub view FormDialog(label: Str, form_id: Str, on.close, children: view()) {
  fn dismiss() {
    if form_state.is_dirty(form_id) {
      is_sure = await dialog.confirm(
        "Discard what you've typed?",
        accept: "Discard it",
        decline: "Keep editing",
        is_destructive: true,
      )
      if not is_sure { return }
    }

    await on.close()
  }

  <Dialog aria-label={label} on.close={await dismiss()}>children()</Dialog>
}
