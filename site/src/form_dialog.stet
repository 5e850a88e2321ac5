// A dialog that holds a form. package.stet has every such dialog drawn by this one.
import widgets/dialog

// Escape and a click outside are easily slips, so they ask before they throw away any typing.
pub view FormDialog(label: Str, on.close, children: view()) {
  var has_typing = false

  action close() {
    skip if running

    if @has_typing {
      is_sure = await dialog.confirm(
        "Discard what you've typed?",
        accept: "Discard",
        decline: "Keep editing",
        is_destructive: true,
      )

      if not is_sure { return }
    }

    await on.close()
  }

  <dialog.Dialog aria-label={label} on.input={@has_typing = true} on.close={close()}>
    children()
  </dialog.Dialog>
}
