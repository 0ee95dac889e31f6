// The statement for the approver, in plain text.
//
// It's pasted into emails, whose width and font are unknown. So each line names its own figures,
// and nothing is wrapped or lined up in columns.
import ./allowances { Day }
import ./calculations { Calculation, Totals }
import ./checks { Finding }
import ./claim_files { Status }
import ./mileage { Drive }
import ./money { Money, format }
import ./review { Figure }
import ./sheets { Sheet }

pub fn compose(
  sheet: Sheet,
  calculation: Calculation,
  findings: [Finding],
  status: Status,
) -> Text {
  claim result.bytes == lines(sheet, calculation, findings, status)
    .flat_map(line => on_one_line(line).bytes + ['\n'])

  var text = ""
  for line in lines(sheet, calculation, findings, status) { text.add("{on_one_line(line)}\n") }
  text
}

// A file that was edited by hand may have a line break in any text, which could forge a line.
fn on_one_line(text: Str) -> Text {
  claim every char in result.chars { not char.is_unsafe_to_print() }
  claim if every char in text.chars { not char.is_unsafe_to_print() } { result == text }

  var line = ""
  for char in text.chars {
    invariant if every entered in text.chars { not entered.is_unsafe_to_print() } {
      line + _rest == text
    }

    line.push_char(if char.is_unsafe_to_print() { ' ' } else { char })
  }

  line
}

spec fn stated(title: Str, amount: Money, sheet: Sheet) -> Text {
  "{title}: {format(amount)} {sheet.policy.currency}"
}

fn lines(
  sheet: Sheet,
  calculation: Calculation,
  findings: [Finding],
  status: Status,
) -> List<Text> {
  // The status and the totals come before any list, so each has a fixed line.
  claim result[3] == if status == :saved { "Status: Saved" } else { "Status: Draft" }

  spec totals = calculation.totals
  claim result[6] == stated("Meal allowances", totals.allowances, sheet)
  claim result[7] == stated("Receipts, own money", totals.own_receipts_allowed, sheet)
  claim result[8] == stated("Mileage", totals.mileage, sheet)
  claim result[11] == stated("Cash advance", totals.advance, sheet)
  claim result[12] == stated("Disallowed on the card", totals.card_receipts_disallowed, sheet)
  claim result[15] == stated("Employer repays", totals.employer_repays(), sheet)
  claim result[16] == stated("Traveler owes", totals.traveler_owes(), sheet)
  claim result[17]
    == if totals.traveler_owes() > totals.employer_repays() {
      stated("Balance due to employer", totals.traveler_owes() - totals.employer_repays(), sheet)
    } else {
      stated("Balance due to traveler", totals.employer_repays() - totals.traveler_owes(), sheet)
    }

  // Each day, receipt and drive has a line, in order, that ends with its amounts. A list is at
  // least one line long, and has a blank line and a title above it.
  spec first_day = 20
  spec first_receipt = first_day + max(calculation.days.size, 1) + 2
  spec first_drive = first_receipt + max(sheet.receipts.size, 1) + 2
  claim every at, day in calculation.days {
    result[first_day + at].ends_with(": {format(day.allowance.paid)}")
  }

  claim every at, receipt in sheet.receipts {
    split = receipt.split(sheet.policy, calculation.personal_days)
    result[first_receipt + at].ends_with(
      "total {format(split.total)}, allowed {format(split.allowed)}"
    )
  }

  claim every at, drive in sheet.drives {
    result[first_drive + at].ends_with(
      ": {format(drive.earns(sheet.policy, calculation.personal_days))}"
    )
  }

  heading(sheet, status)
    + figures(calculation.totals, sheet.policy.currency)
    + section("DAILY ALLOWANCES", calculation.days.map(day => day_line(day, sheet)))
    + section("RECEIPTS", receipt_lines(sheet, calculation))
    + section("MILEAGE", sheet.drives.map(drive => drive_line(drive, sheet, calculation)))
    + section("MISTAKES, WARNINGS AND REDUCTIONS", review_lines(sheet, calculation, findings))
}

fn heading(sheet: Sheet, status: Status) -> List<Text> {
  [
    "TRAVEL EXPENSE CLAIM",
    "Traveler: {sheet.traveler}",
    "Purpose: {sheet.purpose}",
    if status == :saved { "Status: Saved" } else { "Status: Draft" },
  ]
}

fn figures(totals: Totals, currency: Str) -> List<Text> {
  bottom_line: List<Figure> = [
    Figure("Employer repays", totals.employer_repays()),
    Figure("Traveler owes", totals.traveler_owes()),
    review.balance(totals),
  ]
  section("THE EMPLOYER REPAYS", figure_lines(review.repaid(totals), currency))
    + section("THE TRAVELER OWES", figure_lines(review.owed(totals), currency))
    + section("TOTALS", figure_lines(bottom_line, currency))
}

fn figure_lines(listed: [Figure], currency: Str) -> List<Text> {
  listed.map(figure => "{figure.title}: {format(figure.amount)} {currency}")
}

fn day_line(day: Day, sheet: Sheet) -> Text {
  "{day.travel.date}, {sheet.legs[day.travel.leg].to}: {format(day.allowance.paid)}"
}

fn receipt_lines(sheet: Sheet, calculation: Calculation) -> List<Text> {
  List.filled_by(sheet.receipts.size, at => {
    receipt = sheet.receipts[at]
    split = receipt.split(sheet.policy, calculation.personal_days)
    "Receipt {at + 1}, {receipt.date}, {receipt.description} ({receipt.payer.title}): "
      + "total {format(split.total)}, allowed {format(split.allowed)}"
  })
}

fn drive_line(drive: Drive, sheet: Sheet, calculation: Calculation) -> Text {
  "{drive.date}, {drive.route}: {format(drive.earns(sheet.policy, calculation.personal_days))}"
}

fn review_lines(sheet: Sheet, calculation: Calculation, findings: [Finding]) -> List<Text> {
  var written = List<Text>()
  for at in 0..findings.size + calculation.reductions.size {
    item = review.item_at(sheet, calculation, findings, at)
    written.push("{item.explanation.title} ({item.tag})")
    written.push("  {item.explanation.reason}")
  }

  written
}

fn section(title: Str, take body: List<Text>) -> List<Text> {
  top: List<Text> = ["", title]
  if body.is_empty() { top + ["None"] } else { top + body }
}
