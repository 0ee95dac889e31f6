// The state of the interface, and what the user can do to it. Nothing here draws or uses a port.
import ./checks { Finding }
import ./editing
import ./fields { Field, Subject, Target }
import ./forms { Form, Invalid }
import ./policies { Meal }
import ./sheets { Sheet }
import ./statements { Statement }

pub table Page | title: Str | key: Char {
  trip         | "Trip"     | '1'
  legs         | "Legs"     | '2'
  days         | "Days"     | '3'
  receipts     | "Receipts" | '4'
  mileage      | "Mileage"  | '5'
  policy       | "Policy"   | '6'
  review       | "Review"   | '7'
}

// A form that's open. The sheet doesn't change until it's accepted.
pub data Editor { subject: Subject, form: Form, first_field: Field, error: Invalid? = none }

// Something that can't be undone, and is waiting for a yes or a no.
pub type Question = remove(Subject)

pub type App {
  pub readonly sheet: Sheet,
  // These two are shared, since the App is copied for each key.
  pub readonly statement: Frozen<Statement>,
  pub readonly findings: Frozen<List<Finding>>,
  pub readonly page: Page = :trip,
  pub row: Size = 0,
  pub editor: Editor? = none,
  pub question: Question? = none,
}

pub fn App.new(take sheet: Sheet) -> App {
  App {
    statement: Frozen.of(statements.work_out(sheet)),
    findings: Frozen.of(checks.findings(sheet)),
    sheet,
  }
}

// Every change goes through here, so that nothing on the screen is stale.
fn App.set_sheet(edit self, take sheet: Sheet) {
  @statement = Frozen.of(statements.work_out(sheet))
  @findings = Frozen.of(checks.findings(sheet))
  @sheet = sheet
}

pub fn App.turn_to(edit self, page: Page) {
  if page != @page { (@page, @row) = (page, 0) }
}

pub fn App.turn_by(edit self, pages: Int) {
  @turn_to(Page.all[(Int(@page) + pages).floor_mod(Page.all.size)])
}

pub fn App.open(edit self, target: Target) {
  form = editing.form_for(@sheet, target.subject)
  @editor = Editor { subject: target.subject, form, first_field: target.field }
}

// Puts the open form's values in the sheet and closes it, or leaves it open with an error.
pub fn App.accept_form(edit self) {
  edit editor = @editor else return
  changed = editing.apply(@sheet, editor.subject, editor.form) catch invalid {
    editor.error = invalid
    return
  }

  // The review page keeps its place, and any other selects what was entered.
  if @page != :review and editor.subject is :leg(at) | :receipt(at) | :drive(at) { @row = at }
  @set_sheet(changed)
  @close_form()
}

pub fn App.close_form(edit self) { @editor = none }

pub fn App.answer_yes(edit self) {
  question = @question.take() else return
  match question {
    :remove(subject) => @set_sheet(editing.remove(@sheet, subject))
  }
}

pub fn App.move_leg_up(edit self) {
  if @row == 0 { return }
  var sheet = @sheet
  sheet.legs.swap(@row - 1, @row)
  @row -= 1
  @set_sheet(sheet)
}

// Changes whether a meal was provided on the selected day.
pub fn App.toggle_meal(edit self, meal: Meal) {
  day = @statement.days[@row]
  var sheet = @sheet, provided = day.provided
  provided.at(meal) = not provided.at(meal)
  sheet.meals[day.travel.date] = provided
  @set_sheet(sheet)
}
