// A dialog that has a form in it.
import widgets/dialog

pub view FormDialog(label: Str, on.close, children: view()) {
  <dialog.Dialog aria-label={label} on.close={on.close()}>children()</dialog.Dialog>
}
