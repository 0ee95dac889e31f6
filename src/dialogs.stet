// The boxes that open over a page.
import extra/term_ui as ui
import extra/tui { Style }
import ./app { App, Editor }
import ./editing
import ./expense_forms
import ./forms { Input }
import ./policies { Policy }
import ./styles

const dialog_width = 70
const label_width = 23

pub fn form(edit app: App) {
  title = app.editor?.form.title else return
  ui.dialog("form", title, width: :fixed(dialog_width), () => {
    var is_submitted = false
    if edit app.editor is some(editor) {
      ui.column(padding: (1, 0), () => is_submitted = form_body(edit editor, app.sheet.policy))
    }

    if ui.is_pressed(:enter, help: "accept") or is_submitted {
      app.accept_form()
      if app.editor?.error is some(invalid) { ui.focus(invalid.field.name) }
    }

    if ui.is_pressed(:escape, help: "cancel") { app.close_form() }
  })
}

// Returns true when Enter is pressed in one of the inputs.
fn form_body(edit editor: Editor, policy: Policy) -> Bool {
  var is_submitted = false, hint = "", edit_keys = "Ctrl-U clear"
  for edit input in editor.form.inputs {
    has_focus = ui.has_focus(input.field.name)
    if has_focus { hint = input.field.hint }
    if has_focus and not input.choices.is_empty() { edit_keys = "←/→/Space choose" }
    ui.row(() => {
      style = if has_focus { styles.accent } else { styles.plain }
      ui.label(input.field.label, style: style, width: :fixed(label_width))
      if control(edit input) { is_submitted = true }
    })
  }

  ui.autofocus(editor.first_field.name)

  // An error is about what was submitted, so it goes once that's edited.
  typed = editor.form.inputs.map(input => input.text).join("\n")
  if ui.has_changed("typed", typed) { editor.error = none }

  ui.separator()
  if editor.error is some(invalid) {
    ui.text(invalid.message, style: styles.bad)
  } else {
    ui.text(hint)
  }

  if editor.subject is :receipt(_) {
    ui.label(expense_forms.conversion(editor.form, policy) else "", style: styles.strong)
  }

  ui.label("Tab/↑/↓ move  {edit_keys}  Enter accept  Esc cancel", style: styles.muted)
  is_submitted
}

fn control(edit input: Input) -> Bool {
  if input.choices.is_empty() {
    return ui.text_input(input.field.name, edit input.text, placeholder: input.field.placeholder)
  }

  ui.control(input.field.name, width: :fill, has_focus => {
    if ui.is_pressed(:right) or ui.is_pressed(:char(' ')) { input.choose_next() }
    if ui.is_pressed(:left) { input.choose_previous() }
    for pair in input.choices.chunks(2) {
      ui.row(() => for choice in pair { radio_button(choice, choice == input.text, has_focus) })
    }
  })

  false
}

fn radio_button(title: Str, is_chosen: Bool, has_focus: Bool) {
  mark = if is_chosen { "(•)" } else { "( )" }
  style = if has_focus {
    Style { ..styles.accent, bold: is_chosen }
  } else {
    Style { dim: not is_chosen }
  }

  ui.label("{mark} {title}", style: style, width: :fill)
}

pub fn question(edit app: App) {
  asked = app.question else return
  title = match asked {
    :remove(subject) => "{editing.form_for(app.sheet, subject).title}: remove it?"
    :revert => "Drop every change since the last save?"
    :load_policy => "Replace this claim's policy with the company's?"
    :save_policy => "Make this the company's policy for new claims?"
  }

  ui.dialog("question", title, width: :fixed(dialog_width), () => {
    if ui.is_pressed(:char('y'), help: "yes") { app.answer_yes() }
    if ui.is_pressed(:char('n'), help: "no") or ui.is_pressed(:escape) { app.question = none }
    ui.column(padding: (1, 0), () => ui.key_help())
  })
}
