// A button on the first screen, and the dialog that it opens on some part of the phone book.
import widgets/dialog
import ./save_warning { SaveWarning }

// `label` goes on the button, and the children in the dialog. `dialog_name` is for screen readers.
// If the button stops being offered, a dialog that's open stays open.
pub view DialogButton(
  dialog_name: Str,
  is_offered: Bool = true,
  is_snug: Bool = false,
  label: view(),
  children: view(),
  ...button,
) {
  var is_open = false

  if is_offered { <button ... on.click={@is_open = true}>label()</button> }

  if @is_open {
    <dialog.Dialog aria-label={dialog_name} class.snug={is_snug} on.close={@is_open = false}>
      children()
      <SaveWarning/>
      <footer><button on.click={@is_open = false}>"Close"</button></footer>
    </dialog.Dialog>
  }
}
