// A dialog that's typed in. If any field has changed, Escape asks before it closes.
import browser
import form_state
import widgets/dialog

// The form in a FormDialog has to have this id, and each field a name or a part of its draft.
pub const form_id: HtmlName = "dialog-form"

// `has_hidden_changes` is for typing that's kept in fields which the form isn't showing.
pub view FormDialog(has_hidden_changes: Bool = false, on.close, children: view(), ...dialog) {
  var is_asking = false

  fn escape() {
    if has_hidden_changes or form_state.is_dirty(form_id) or has_half_typed_date() {
      @is_asking = true
    } else {
      on.close()
    }
  }

  // They close one at a time, so that the focus finds its way back to the screen.
  fn discard() {
    @is_asking = false
    await next_draw()
    on.close()
  }

  <dialog.AlertDialog on.close={escape()} ...>children()</dialog.AlertDialog>
  if @is_asking {
    <DiscardQuestion on.keep={@is_asking = false} on.discard={await discard()}/>
  }
}

// A date field has no value until it's complete, so a form's draft can't tell that it was begun.
fn has_half_typed_date() -> Bool {
  field = document.query_selector("#{form_id} input[type=date]") else return false
  field.as<HTMLInputElement>()?.validity.bad_input == true
}

// This takes the key itself, which dialog.confirm can't. A browser groups a dialog that Escape has
// opened with the one beneath, and would pass the next Escape to both.
view DiscardQuestion(on.keep, on.discard) {
  <dialog.AlertDialog
    aria-label="Discard your changes?"
    on.close={on.keep()}
    on.keydown.escape.prevent={on.keep()}
  >
    <h2>"Discard your changes?"</h2>
    <footer>
      <button type="button" autofocus on.click={on.keep()}>"Keep editing"</button>
      <button type="button" class="danger" on.click={on.discard()}>"Discard"</button>
    </footer>
  </dialog.AlertDialog>
}
