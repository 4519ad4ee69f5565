// A dialog that opens at its top, ends with a button that closes it, and hands the focus back.
import widgets/dialog
import ./presses

pub view Modal(
  label: Str,
  close_label: Str,
  is_close_primary: Bool = false,
  on.close,
  children: view(),
) {
  // The browser scrolls to the first control, which on a phone may be far down.
  task begin_at_top { Window.scroll("modal", 0, 0) }

  fn close() {
    on.close()
    presses.leave_dialog()
  }

  <dialog.Dialog id="modal" aria-label={label} on.close={close()}>
    children()
    <button
      class.primary={is_close_primary}
      on.click={
        close()
        presses.return_focus(event)
      }
    >
      {close_label}
    </button>
  </dialog.Dialog>
}
