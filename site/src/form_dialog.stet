// A dialog that has a form in it.
import form_state
import widgets/dialog

// Escape or a click outside may be a slip, so this asks first if the form `form_id` has changes.
pub view FormDialog(label: Str, form_id: Str, on.close, children: view()) {
  <dialog.Dialog
    aria-label={label}
    on.close={
      if not form_state.is_dirty(form_id)
          or await dialog.confirm(
            "Discard what you've entered?",
            accept: "Discard it",
            decline: "Keep it",
            is_destructive: true,
          ) {
        await on.close()
      }
    }
  >
    children()
  </dialog.Dialog>
}
