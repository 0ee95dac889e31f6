// The state of the interface, and what the user can do to it. Nothing here draws.
import ./checks { Finding }
import ./claim_files { ClaimFile }
import ./editing
import ./fields { Field, Subject, Target }
import ./forms { Form, Invalid }
import ./policies { Meal }
import ./sheets { Sheet }
import ./statements { Statement }

pub table Page | title: Str | key: Char {
  trip         | "Trip"     | '1'
  legs         | "Legs"     | '2'
  days         | "Days"     | '3'
  receipts     | "Receipts" | '4'
  mileage      | "Mileage"  | '5'
  policy       | "Policy"   | '6'
  review       | "Review"   | '7'
}

// A form that's open. The sheet doesn't change until it's accepted.
pub data Editor { subject: Subject, form: Form, first_field: Field, error: Invalid? = none }

// Something that can't be undone, and is waiting for a yes or a no.
pub type Question = remove(Subject) | revert

// This is shown until the next key.
pub data Notice { text: Text, is_error: Bool = false }

pub type App {
  pub readonly file: ClaimFile,
  pub readonly has_unwritten_changes: Bool = false,
  pub readonly sheet: Sheet,
  // These two are shared, since the App is copied for each key.
  pub readonly statement: Frozen<Statement>,
  pub readonly findings: Frozen<List<Finding>>,
  pub readonly page: Page = :trip,
  pub row: Size = 0,
  pub editor: Editor? = none,
  pub question: Question? = none,
  pub notice: Notice? = none,
}

pub fn App.new(take file: ClaimFile, take sheet: Sheet) -> App {
  App {
    file,
    statement: Frozen.of(statements.work_out(sheet)),
    findings: Frozen.of(checks.findings(sheet)),
    sheet,
  }
}

// Every change goes through here, so that neither the screen nor the draft is stale.
fn App.set_sheet(edit self, take sheet: Sheet) {
  @statement = Frozen.of(statements.work_out(sheet))
  @findings = Frozen.of(checks.findings(sheet))
  @sheet = sheet
  @has_unwritten_changes = true
  @write_draft() catch e { @report_error("Your changes aren't on disk: {e}.") }
}

pub fn App.write_draft(edit self) {
  if not @has_unwritten_changes { return }
  @file.keep_draft(@sheet)
  @has_unwritten_changes = false
}

fn App.report_error(edit self, text: Str) { @notice = Notice { text, is_error: true } }

pub fn App.is_saved(self) -> Bool { @file.has_saved(@sheet) }

pub fn App.save(edit self) {
  require @page == :review

  @file.save(@sheet) catch e {
    if e is claim_files.SaveRefused(:has_mistakes) { @row = 0 }  // They're listed first.
    return @report_error("The claim isn't saved: {e}.")
  }

  @has_unwritten_changes = false
  @notice = Notice { text: "The claim is saved." }
}

pub fn App.turn_to(edit self, page: Page) {
  if page != @page { (@page, @row) = (page, 0) }
}

pub fn App.turn_by(edit self, pages: Int) {
  @turn_to(Page.all[(Int(@page) + pages).floor_mod(Page.all.size)])
}

pub fn App.open(edit self, target: Target) {
  form = editing.form_for(@sheet, target.subject)
  @editor = Editor { subject: target.subject, form, first_field: target.field }
}

// Puts the open form's values in the sheet and closes it, or leaves it open with an error.
pub fn App.accept_form(edit self) {
  edit editor = @editor else return
  changed = editing.apply(@sheet, editor.subject, editor.form) catch invalid {
    editor.error = invalid
    return
  }

  // The review page keeps its place, and any other selects what was entered.
  if @page != :review and editor.subject is :leg(at) | :receipt(at) | :drive(at) { @row = at }
  @set_sheet(changed)
  @close_form()
}

pub fn App.close_form(edit self) { @editor = none }

pub fn App.answer_yes(edit self) {
  question = @question.take() else return
  match question {
    :remove(subject) => @set_sheet(editing.remove(@sheet, subject))
    :revert => @set_sheet(@file.saved?.sheet else panic("it's only asked once there's a save"))
  }
}

pub fn App.move_leg_up(edit self) {
  if @row == 0 { return }
  var sheet = @sheet
  sheet.legs.swap(@row - 1, @row)
  @row -= 1
  @set_sheet(sheet)
}

// Changes whether a meal was provided on the selected day.
pub fn App.toggle_meal(edit self, meal: Meal) {
  day = @statement.days[@row]
  var sheet = @sheet, provided = day.provided
  provided.at(meal) = not provided.at(meal)
  sheet.meals[day.travel.date] = provided
  @set_sheet(sheet)
}
