// The figures and the lines of the review page, apart from how they're drawn.
import ./calculations { Calculation, Totals }
import ./checks { Finding, Severity }
import ./money { Money }
import ./reductions { Explanation }
import ./sheets { Sheet }

pub data Figure { title: Text, amount: Money }

pub fn Figure.new(title: Str, amount: Money) -> Figure { Figure { title, amount } }

// The parts of what the employer repays.
pub fn repaid(totals: Totals) -> List<Figure> {
  [
    Figure("Meal allowances", totals.allowances),
    Figure("Receipts, own money", totals.own_receipts_allowed),
    Figure("Mileage", totals.mileage),
  ]
}

// The parts of what the traveler owes.
pub fn owed(totals: Totals) -> List<Figure> {
  [
    Figure("Cash advance", totals.advance),
    Figure("Disallowed on the card", totals.card_receipts_disallowed),
  ]
}

// The title says to whom it's due, so the amount is never negative.
pub fn balance(totals: Totals) -> Figure {
  due = totals.due_to_traveler()
  if due >= 0 {
    Figure("Balance due to traveler", due)
  } else {
    Figure("Balance due to employer", -due)
  }
}

// `tag` is shown after the title. A reduction has no severity.
pub data Item { explanation: Explanation, tag: Text, severity: Severity? = none }

// The findings come first, and then the reductions.
pub fn item_at(sheet: Sheet, calculation: Calculation, findings: [Finding], at: Size) -> Item {
  if findings.get(at) is some(finding) {
    return Item {
      explanation: Explanation {
        title: finding.title,
        reason: finding.advice,
        entry: finding.target,
      },
      tag: match finding.severity {
        :mistake => "Must fix"
        :warning => "Check"
      },
      severity: finding.severity,
    }
  }

  reduction = calculation.reductions[at - findings.size]
  Item {
    explanation: reductions.explain(
      reduction.cause, sheet, calculation.timeline, calculation.days, calculation.personal_days,
    ),
    tag: money.format(-reduction.amount),
  }
}
