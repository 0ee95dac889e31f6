// The statement for the approver, in plain text.
//
// It's pasted into emails, whose width and font are unknown. So each line names its own figures,
// and nothing is wrapped or lined up in columns.
import ./money
import ./review { Figure }
import ./sheets { Sheet }
import ./statements { Statement, Totals }

pub fn compose(sheet: Sheet, statement: Statement, is_saved: Bool) -> Text {
  var text = ""
  for line in lines(sheet, statement, is_saved) { text.add("{on_one_line(line)}\n") }
  text
}

// A file that was edited by hand may have a line break in any text, which could forge a line.
fn on_one_line(text: Str) -> Text {
  var line = ""
  for char in text.chars {
    line.push_char(if char.is_unsafe_to_print() { ' ' } else { char })
  }

  line
}

fn lines(sheet: Sheet, statement: Statement, is_saved: Bool) -> List<Text> {
  heading(sheet, is_saved) + figures(statement.totals, sheet.policy.currency)
}

fn heading(sheet: Sheet, is_saved: Bool) -> List<Text> {
  [
    "TRAVEL EXPENSE CLAIM",
    "Traveler: {sheet.traveler}",
    "Purpose: {sheet.purpose}",
    if is_saved { "Status: Saved" } else { "Status: Draft" },
  ]
}

fn figures(totals: Totals, currency: Str) -> List<Text> {
  bottom_line: List<Figure> = [
    Figure("Employer repays", totals.employer_repays()),
    Figure("Traveler owes", totals.traveler_owes()),
    review.balance(totals),
  ]
  section("THE EMPLOYER REPAYS", figure_lines(review.repaid(totals), currency))
    + section("THE TRAVELER OWES", figure_lines(review.owed(totals), currency))
    + section("TOTALS", figure_lines(bottom_line, currency))
}

fn figure_lines(listed: [Figure], currency: Str) -> List<Text> {
  listed.map(figure => "{figure.title}: {money.format(figure.amount)} {currency}")
}

fn section(title: Str, take body: List<Text>) -> List<Text> {
  top: List<Text> = ["", title]
  top + body
}
