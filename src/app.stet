// The state of the interface, and what the user can do to it. Nothing here draws or uses a port.
import ./editing
import ./fields { Field, Subject, Target }
import ./forms { Form, Invalid }
import ./sheets { Sheet }

// A form that's open. The sheet doesn't change until it's accepted.
pub data Editor { subject: Subject, form: Form, first_field: Field, error: Invalid? = none }

pub type App { pub readonly sheet: Sheet, pub row: Size = 0, pub editor: Editor? = none }

pub fn App.new(take sheet: Sheet) -> App { App { sheet } }

pub fn App.open(edit self, target: Target) {
  form = editing.form_for(@sheet, target.subject)
  @editor = Editor { subject: target.subject, form, first_field: target.field }
}

// Puts the open form's values in the sheet and closes it, or leaves it open with an error.
pub fn App.accept_form(edit self) {
  edit editor = @editor else return
  @sheet = editing.apply(copy @sheet, editor.subject, editor.form) catch invalid {
    editor.error = invalid
    return
  }

  @close_form()
}

pub fn App.close_form(edit self) { @editor = none }
