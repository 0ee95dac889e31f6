// The helpers here are shared with the parts' tests, in checks/.
import ./samples { EarlyMarch, FewNights, london_trip, march, march_at, sample_leg, sample_receipt }

fn described(finding: Finding) -> Text { "{finding.severity.name}: {finding.title}" }

fn titles(sheet: Sheet) -> Text {
  findings(sheet).map(finding => described(finding)).join("; ")
}

// Each finding that leads to this field, with the form that it opens.
fn findings_on(field: Field, sheet: Sheet) -> List<(Subject, Text)> {
  findings(sheet)
    .filter(finding => finding.target.field == field)
    .map(finding => (finding.target.subject, described(finding)))
}

// Only a file that's edited by hand gives nights to a receipt that isn't for lodging.
data Bill { is_lodging: Bool, nights: FewNights, payer: receipts.Payer }

// Some of these match as printed, some as converted, and some both ways or only in their number.
table Price     | amount: money.Printed | currency: Str | rate: money.Rate | cents: Int {
  dollars       | 127                   | "USD"         | 1                | 12_700
  fewer_dollars | 100                   | "USD"         | 1                | 10_000
  more_dollars  | 130                   | "USD"         | 1                | 13_000
  pounds        | 100                   | "GBP"         | 1.27             | 12_700
  dearer_pounds | 100                   | "GBP"         | 1.3              | 13_000
  rounded_euros | 115.45                | "EUR"         | 1.1              | 12_700
  a_cent_more   | 115.46                | "EUR"         | 1.1              | 12_701
}

data Payment { is_next_day: Bool, price: Price, bill: Bill, first_night: EarlyMarch? }

fn Payment.receipt(self) -> Receipt {
  Receipt {
    ..sample_receipt(if @bill.is_lodging { :lodging } else { :fare }, @price.amount, @bill.payer),
    date: march(4 + Int(@is_next_day)),
    nights: @bill.nights,
    first_night: @first_night.map(day => march(day)),
    currency: money.Currency.of(@price.currency) else panic("it's a currency"),
    rate: @price.rate,
  }
}

expect titles(london_trip()) == ""
expect titles(Sheet {}) == "mistake: The claim has no traveler; mistake: The trip has no legs"

test "each finding leads to the field that has to change" {
  var sheet = Sheet { ..london_trip(), traveler: "" }
  sheet.legs[1].departs = march_at(2, 759)
  sheet.legs.push(sample_leg("Gary", (5, 900), "Denver", (5, 800)))
  sheet.legs.push(sample_leg("Denver", (1, 900), "Boise", (1, 900)))
  sheet.legs[3].departs.date.month = 5
  sheet.legs[3].arrives.date.month = 7
  sheet.receipts[0].rate_into = "EUR"
  sheet.receipts.push(sheet.receipts[1])
  expect findings(sheet).map(finding => finding.target) == [
    Target(:trip, :traveler),
    Target(:leg(1), :departure_date),
    Target(:leg(2), :arrival_time),
    Target(:receipt(0), :rate),
    Target(:leg(2), :origin),
    Target(:leg(3), :departure_date),
    Target(:leg(3), :arrival_date),
    Target(:leg(3), :destination),
    Target(:receipt(3), :amount),
  ]
}
