// The boxes that open over a page.
import extra/term_ui as ui
import ./app { App, Editor }
import ./editing
import ./forms { Input }
import ./styles

const dialog_width = 70
const label_width = 22

pub fn form(edit app: App) {
  title = app.editor?.form.title else return
  ui.dialog("form", title, width: :fixed(dialog_width), () => {
    var is_submitted = false
    if edit app.editor is some(editor) {
      ui.column(padding: (1, 0), () => is_submitted = form_body(edit editor))
    }

    if ui.is_pressed(:enter, help: "accept") or is_submitted {
      app.accept_form()
      if app.editor?.error is some(invalid) { ui.focus(invalid.field.name) }
    }

    if ui.is_pressed(:escape, help: "cancel") { app.close_form() }
  })
}

// Returns true when Enter is pressed in one of the inputs.
fn form_body(edit editor: Editor) -> Bool {
  var is_submitted = false, hint = ""
  for edit input in editor.form.inputs {
    has_focus = ui.has_focus(input.field.name)
    if has_focus { hint = input.field.hint }
    ui.row(() => {
      style = if has_focus { styles.accent } else { styles.plain }
      ui.label(input.field.label, style: style, width: :fixed(label_width))
      if control(edit input) { is_submitted = true }
    })
  }

  ui.autofocus(editor.first_field.name)

  // An error is about what was submitted, so it goes once that's edited.
  typed = editor.form.inputs.map(input => input.text).join("\n")
  if ui.has_changed("typed", typed) { editor.error = none }

  ui.separator()
  if editor.error is some(invalid) {
    ui.text(invalid.message, style: styles.bad)
  } else {
    ui.text(hint)
  }

  ui.label("Tab/↑/↓ move  Ctrl-U clear  Enter accept  Esc cancel", style: styles.muted)
  is_submitted
}

fn control(edit input: Input) -> Bool {
  ui.text_input(input.field.name, edit input.text, placeholder: input.field.placeholder)
}

pub fn question(edit app: App) {
  asked = app.question else return
  title = match asked {
    :remove(subject) => "Remove {editing.form_for(app.sheet, subject).title.lower_ascii()}?"
  }

  ui.dialog("question", title, () => {
    if ui.is_pressed(:char('y'), help: "yes") { app.answer_yes() }
    if ui.is_pressed(:char('n'), help: "no") or ui.is_pressed(:escape) { app.question = none }
    ui.column(padding: (1, 0), () => ui.key_help())
  })
}
