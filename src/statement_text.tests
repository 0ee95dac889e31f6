import ./samples { client_visit }

fn text_of(sheet: Sheet, is_saved: Bool = false) -> Text {
  compose(sheet, statements.work_out(sheet), is_saved)
}

test "a statement has all of its parts, in order" {
  expect text_of(client_visit(), is_saved: true) == """
    TRAVEL EXPENSE CLAIM
    Traveler: Ada
    Purpose: Client visit
    Status: Saved

    THE EMPLOYER REPAYS
    Meal allowances: 450.00 USD
    Receipts, own money: 30.00 USD
    Mileage: 14.50 USD

    THE TRAVELER OWES
    Cash advance: 300.00 USD
    Disallowed on the card: 543.00 USD

    TOTALS
    Employer repays: 494.50 USD
    Traveler owes: 843.00 USD
    Balance due to employer: 348.50 USD

    """
}

test "the balance is in the policy's currency, and says to whom it's due" {
  (advance, line) = each(
    (0, "Balance due to traveler: 650.00 EUR"),
    (650, "Balance due to traveler: 0.00 EUR"),
    (1650, "Balance due to employer: 1,000.00 EUR"),
  )
  var sheet = Sheet { ..samples.week_in_london([]), advance: money.Money(advance) }
  sheet.policy.currency = "EUR"
  expect text_of(sheet).lines().has(line)
}

test "what's entered can't add a line that says Saved" {
  forged = "Ada{each("\n", "\r", "\u{2028}", "\u{85}", "\x1b", "\u{202e}")}Status: Saved"
  text = text_of(Sheet { ..client_visit(), traveler: forged, purpose: forged })
  expect text.lines().filter(line => line.starts_with("Status")) == ["Status: Draft"]
  expect text.lines().has("Traveler: Ada Status: Saved")
}
