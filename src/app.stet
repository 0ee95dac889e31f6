// The state of the interface, and what the user can do to it. Nothing here draws.
import system { Setting }
import ./calculations { Calculation }
import ./checks { Finding }
import ./claim_files { ClaimFile, Status }
import ./editing
import ./fields { Field, Subject, Target }
import ./forms { Form, Invalid }
import ./money
import ./policies { Meal, Policy }
import ./policy_files
import ./sheets { Sheet }
import ./statement_files
import ./statement_text

pub table Page | title: Str | key: Char {
  trip         | "Trip"     | '1'
  legs         | "Legs"     | '2'
  days         | "Days"     | '3'
  receipts     | "Receipts" | '4'
  mileage      | "Mileage"  | '5'
  policy       | "Policy"   | '6'
  review       | "Review"   | '7'
}

// A form that's open. The sheet doesn't change until it's accepted.
pub data Editor { subject: Subject, form: Form, first_field: Field, error: Invalid? = none }

// Something that can't be undone, and is waiting for a yes or a no.
pub type Question = remove(Subject) | revert | load_policy | save_policy

// This is shown until the next key.
pub data Notice { text: Text, is_error: Bool = false }

pub data CannotStart { message: LogLine }

pub type App {
  pub readonly file: ClaimFile,
  policy_path: Path,
  pub readonly sheet: Sheet,
  // These two are shared, since the App is copied for each key.
  pub readonly calculation: Frozen<Calculation>,
  pub readonly findings: Frozen<List<Finding>>,
  pub readonly page: Page = :trip,
  pub row: Size = 0,
  pub editor: Editor? = none,
  pub question: Question? = none,
  pub notice: Notice? = none,
}
  // What's shown is never stale.
  claim @calculation == calculations.work_out(@sheet)
  claim @findings == checks.findings(@sheet)

pub fn App.new(take file: ClaimFile, take sheet: Sheet, take policy_path: Path) -> App {
  claim result.notice is none

  App {
    file,
    policy_path,
    calculation: Frozen.of(calculations.work_out(sheet)),
    findings: Frozen.of(checks.findings(sheet)),
    sheet,
  }
}

// Opens a claim, or starts one under the company's policy.
pub fn App.start(claim_name: Setting, policy_path: Path) -> App {
  // The traveler is told just if the figures that would be paid are wrong.
  claim if succeeds {
    (result.notice is some(notice) and notice.is_error)
      == (result.file.last_saved is some(saved) and not claim_files.adds_up(saved))
  }

  (file, entered) = claim_files.open(claim_name) catch e {
    fail CannotStart { message: "can't read the claim: {e}" }
  }

  company_policy = policy_files.load(policy_path) catch e {
    fail CannotStart { message: "can't read the company's policy: {e}" }
  }

  sheet = entered else Sheet { policy: company_policy else policies.example() }
  var app = App.new(file, sheet, policy_path)
  if app.file.last_saved is some(saved) and not saved.has_right_figures() {
    app.report_error(
      "The saved figures don't match the claim that was saved. Save it again on page {Page.review.key}."
    )
  } else if company_policy is none and app.sheet.policy == policies.example() {
    app.report(
      "There's no company policy yet, so this claim has an example. See page {Page.policy.key}."
    )
  } else if company_policy is some(policy) and policy != app.sheet.policy {
    app.report("This claim's policy differs from the company's. See page {Page.policy.key}.")
  }

  app
}

// Every change goes through here, so that neither the screen nor the draft is stale.
fn App.set_sheet(edit self, take sheet: Sheet) {
  claim identical(@sheet, old sheet) and identical(@file.last_saved, old @file.last_saved)
  claim @status() == :not_on_disk
    or any ClaimFile.keep_draft(_, kept) returned _ { identical(kept, @sheet) }

  @calculation = Frozen.of(calculations.work_out(sheet))
  @findings = Frozen.of(checks.findings(sheet))
  @sheet = sheet
  @file.keep_draft(@sheet) catch e { @report_error("Your changes aren't on disk: {e}.") }
}

pub fn App.retry_draft(edit self) {
  if @status() == :not_on_disk { @file.keep_draft(@sheet) }
}

fn App.report(edit self, text: Str) { @notice = Notice { text } }

// This replaces good news, but if one key causes two errors, both are shown.
fn App.report_error(edit self, text: Str) {
  if @notice is some(earlier) and not earlier.is_error { @notice = none }
  @add_error(text)
}

// Shows this after whatever has been reported already.
fn App.add_error(edit self, text: Str) {
  all: Text = if @notice is some(earlier) { "{earlier.text} {text}" } else { text }
  @notice = Notice { text: all, is_error: true }
}

// Call this before setting a sheet whose policy may be in other units than its numbers.
fn App.report_unconverted(edit self, changed: Sheet) {
  if unconverted_notice(changed, was: @sheet.policy) is some(text) { @report_error(text) }
}

// A receipt records the currency that its rate leads to. The advance and the drives record no unit,
// so the only time to warn of them is when the policy changes from `was`.
fn unconverted_notice(sheet: Sheet, was: Policy) -> Text? {
  now = sheet.policy
  var changes = ""
  if now.currency != was.currency and sheet.advance > 0 {
    advance = money.format(sheet.advance)
    changes += "The advance of {advance} {was.currency} now counts as {advance} {now.currency}. "
  }

  if now.distance_unit != was.distance_unit and not sheet.drives.is_empty() {
    changes += "Each drive's distance in {was.distance_unit.name} now counts as {now.distance_unit.name}. "
  }

  if changes.is_empty() { return none }
  "{changes}Nothing was converted, so check what you entered."
}

pub fn App.status(self) -> Status {
  claim result == @file.status(@sheet, calculations.work_out(@sheet).totals)

  @file.status(@sheet, @calculation.totals)
}

pub fn App.save(edit self) {
  require @page == :review
  proved require @page == :review

  claim before ClaimFile.save(_, sheet) { identical(sheet, old @sheet) }
  claim ClaimFile.save called
  claim ClaimFile.save returned _
    or (@status() == :not_on_disk) == ((old self).status() == :not_on_disk)

  // After a save that failed, the screen only goes on saying Saved if the file bears that out.
  claim ClaimFile.save returned _
    or (@status() == :saved)
      == ((old self).status() == :saved
        and claim_files.was_found_saved(@file.name, @sheet, @calculation.totals))

  @file.save(@sheet) catch e {
    if e is claim_files.SaveRefused(:has_mistakes) { @row = 0 }  // They're listed first.
    _ = @file.recheck(@sheet, @calculation.totals)
    return @report_error("The claim isn't saved: {e}.")
  }

  @report("The claim is saved.")
}

pub fn App.write_statement(edit self) {
  proved require @page == :review

  // It's of the claim as it stands, whatever its mistakes, and has the screen's figures.
  claim before statement_text.compose(sheet, calculation, findings, _) {
    identical(sheet, old @sheet)
      and calculation == calculations.work_out(sheet)
      and findings == checks.findings(sheet)
  }

  // It says Saved just if the screen did, and the file, when it's read again, bears that out.
  claim before statement_text.compose(sheet, calculation, _, status) {
    ClaimFile.recheck called
      and (status == :saved)
        == ((old self).status() == :saved
          and claim_files.was_found_saved(old @file.name, sheet, calculation.totals))
  }

  // The screen then agrees with it.
  claim every statement_text.compose(_, _, _, status) returned _ { status == @status() }

  claim before statement_files.save(_, _, text) {
    last statement_text.compose returned composed and text == composed
  }

  claim statement_files.save called

  // It doesn't save the claim, or change it.
  claim never uses ClaimFile.write
  claim identical(self, App { ..old self, notice: @notice, file: @file })
  claim claim_files.differ_only_in_loss(@file, old @file)

  loss = @file.recheck(@sheet, @calculation.totals)
  text = statement_text.compose(@sheet, @calculation, @findings, @status())
  {
    path = statement_files.save(@file.name, @policy_path, text)
    @report("The statement is in {path}.")
  } catch e {
    @report_error("Can't write the statement: {e}.")
  }

  if loss is some(reason) { @add_error("{reason}, so this is now a draft.") }
}

pub fn App.turn_to(edit self, page: Page) {
  if page != @page { (@page, @row) = (page, 0) }
}

pub fn App.turn_by(edit self, pages: Int) {
  @turn_to(Page.all[(Int(@page) + pages).floor_mod(Page.all.size)])
}

pub fn App.open(edit self, target: Target) {
  form = editing.form_for(@sheet, target.subject)
  @editor = Editor { subject: target.subject, form, first_field: target.field }
}

// Puts the open form's values in the sheet and closes it, or leaves it open with an error.
pub fn App.accept_form(edit self) {
  edit editor = @editor else return
  changed = editing.apply(@sheet, editor.subject, editor.form) catch invalid {
    editor.error = invalid
    return
  }

  // The review page keeps its place, and any other selects what was entered.
  if @page != :review and editor.subject is :leg(at) | :receipt(at) | :drive(at) { @row = at }
  @report_unconverted(changed)
  @set_sheet(changed)
  @close_form()
}

pub fn App.close_form(edit self) { @editor = none }

pub fn App.answer_yes(edit self) {
  question = @question.take() else return
  match question {
    :remove(subject) => @set_sheet(editing.remove(@sheet, subject))
    :revert => @set_sheet(@file.last_saved?.sheet else panic("it's only asked once there's a save"))
    :load_policy => @load_policy() catch e {
      @report_error("Can't read the company's policy: {e}.")
    }
    :save_policy => @save_policy() catch e {
      @report_error("Can't write the company's policy: {e}.")
    }
  }
}

fn App.load_policy(edit self) {
  policy =
    policy_files.load(@policy_path) else return @report_error("There's no company policy yet.")
  changed = Sheet { ..@sheet, policy }
  @report_unconverted(changed)
  @set_sheet(changed)
}

fn App.save_policy(edit self) {
  policy_files.save(@policy_path, @sheet.policy)
  @report("New claims will start with this policy.")
}

pub fn App.move_leg_up(edit self) {
  if @row == 0 { return }
  var sheet = @sheet
  sheet.legs.swap(@row - 1, @row)
  @row -= 1
  @set_sheet(sheet)
}

// Changes whether a meal was provided on the selected day.
pub fn App.toggle_meal(edit self, meal: Meal) {
  day = @calculation.days[@row]
  var sheet = @sheet, provided = copy day.provided
  provided.at(meal) = not provided.at(meal)
  sheet.set_meals(day.travel.date, provided)
  @set_sheet(sheet)
}

// Marks the selected day as personal, or clears the mark.
pub fn App.toggle_personal_mark(edit self) {
  day = @calculation.days[@row]
  var sheet = @sheet
  sheet.set_personal_mark(day.travel.date, not day.allowance.is_personal_day)
  @set_sheet(sheet)
}
