// The statement for the approver, in plain text.
//
// It's pasted into emails, whose width and font are unknown. So each line names its own figures,
// and nothing is wrapped or lined up in columns.
import ./allowances { Day }
import ./checks { Finding }
import ./mileage { Drive }
import ./money { format }
import ./review { Figure }
import ./sheets { Sheet }
import ./statements { Statement, Totals }

pub fn compose(sheet: Sheet, statement: Statement, findings: [Finding], is_saved: Bool) -> Text {
  var text = ""
  for line in lines(sheet, statement, findings, is_saved) { text.add("{on_one_line(line)}\n") }
  text
}

// A file that was edited by hand may have a line break in any text, which could forge a line.
fn on_one_line(text: Str) -> Text {
  var line = ""
  for char in text.chars {
    line.push_char(if char.is_unsafe_to_print() { ' ' } else { char })
  }

  line
}

fn lines(sheet: Sheet, statement: Statement, findings: [Finding], is_saved: Bool) -> List<Text> {
  heading(sheet, is_saved)
    + figures(statement.totals, sheet.policy.currency)
    + section("DAILY ALLOWANCES", statement.days.map(day => day_line(day, sheet)))
    + section("RECEIPTS", receipt_lines(sheet, statement))
    + section("MILEAGE", sheet.drives.map(drive => drive_line(drive, sheet, statement)))
    + section("MISTAKES, WARNINGS AND REDUCTIONS", review_lines(sheet, statement, findings))
}

fn heading(sheet: Sheet, is_saved: Bool) -> List<Text> {
  [
    "TRAVEL EXPENSE CLAIM",
    "Traveler: {sheet.traveler}",
    "Purpose: {sheet.purpose}",
    if is_saved { "Status: Saved" } else { "Status: Draft" },
  ]
}

fn figures(totals: Totals, currency: Str) -> List<Text> {
  bottom_line: List<Figure> = [
    Figure("Employer repays", totals.employer_repays()),
    Figure("Traveler owes", totals.traveler_owes()),
    review.balance(totals),
  ]
  section("THE EMPLOYER REPAYS", figure_lines(review.repaid(totals), currency))
    + section("THE TRAVELER OWES", figure_lines(review.owed(totals), currency))
    + section("TOTALS", figure_lines(bottom_line, currency))
}

fn figure_lines(listed: [Figure], currency: Str) -> List<Text> {
  listed.map(figure => "{figure.title}: {format(figure.amount)} {currency}")
}

fn day_line(day: Day, sheet: Sheet) -> Text {
  "{day.travel.date}, {sheet.legs[day.travel.leg].to}: {format(day.allowance.paid)}"
}

fn receipt_lines(sheet: Sheet, statement: Statement) -> List<Text> {
  List.filled_by(sheet.receipts.size, at => {
    receipt = sheet.receipts[at]
    split = receipt.split(sheet.policy, statement.personal_days)
    "Receipt {at + 1}, {receipt.date}, {receipt.description} ({receipt.payer.title}): "
      + "total {format(split.total)}, allowed {format(split.allowed)}"
  })
}

fn drive_line(drive: Drive, sheet: Sheet, statement: Statement) -> Text {
  "{drive.date}, {drive.route}: {format(drive.earns(sheet.policy, statement.personal_days))}"
}

fn review_lines(sheet: Sheet, statement: Statement, findings: [Finding]) -> List<Text> {
  var written = List<Text>()
  for at in 0..findings.size + statement.reductions.size {
    item = review.item_at(sheet, statement, findings, at)
    written.push("{item.explanation.title} ({item.tag})")
    written.push("  {item.explanation.reason}")
  }

  written
}

fn section(title: Str, take body: List<Text>) -> List<Text> {
  top: List<Text> = ["", title]
  if body.is_empty() { top + ["None"] } else { top + body }
}
