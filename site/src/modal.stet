// A dialog that opens at its top.
import widgets/dialog

pub view Modal(label: Str, on.close, children: view()) {
  // The browser scrolls to the first control, which on a phone may be far down.
  task begin_at_top { Window.scroll("modal", 0, 0) }

  <dialog.Dialog id="modal" aria-label={label} on.close={on.close()}>children()</dialog.Dialog>
}
