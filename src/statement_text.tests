import ./samples { client_visit }

fn text_of(sheet: Sheet, status: Status = :draft) -> Text {
  compose(sheet, calculations.work_out(sheet), checks.findings(sheet), status)
}

test "a statement has all of its parts, in order" {
  expect text_of(client_visit(), :saved) == """
    TRAVEL EXPENSE CLAIM
    Traveler: Ada
    Purpose: Client visit
    Status: Saved

    THE EMPLOYER REPAYS
    Meal allowances: 450.00 USD
    Receipts, own money: 30.00 USD
    Mileage: 14.50 USD

    THE TRAVELER OWES
    Cash advance: 300.00 USD
    Disallowed on the card: 543.00 USD

    TOTALS
    Employer repays: 494.50 USD
    Traveler owes: 843.00 USD
    Balance due to employer: 348.50 USD

    DAILY ALLOWANCES
    2027-03-03, London: 75.00
    2027-03-04, London: 100.00
    2027-03-05, London: 100.00
    2027-03-06, London: 0.00
    2027-03-07, London: 0.00
    2027-03-08, London: 100.00
    2027-03-09, London: 75.00

    RECEIPTS
    Receipt 1, 2027-03-09, Hotel (Company card): total 1,143.00, allowed 600.00
    Receipt 2, 2027-03-08, Taxi or parking (Own money): total 30.00, allowed 30.00

    MILEAGE
    2027-03-03, Tour: 14.50

    MISTAKES, WARNINGS AND REDUCTIONS
    Wed 3 Mar: partial day, left at 17:30 (-25.00)
      Away 6h 30m. Under 24 hours pays 75% of the London rate of 100.00.
    Sat 6 Mar: personal day (-100.00)
      That takes off all of the London rate of 100.00.
    Sun 7 Mar: personal day (-100.00)
      That takes off all of the London rate of 100.00.
    Tue 9 Mar: partial day, arrived at 12:30 (-25.00)
      Away 12h 30m. Under 24 hours pays 75% of the London rate of 100.00.
    Receipt 1, Hotel: personal part (-38.10)
      30.00 GBP wasn't for business, at a rate of 1.27. It was on the company card, so you owe this much.
    Receipt 1, Hotel: 2 personal nights of 5 (-441.96)
      Lodging came to 1,104.90 for 5 nights, and this is the share for 2 personal nights. It was on the company card, so you owe this much.
    Receipt 1, Hotel: over the limit (-62.94)
      Lodging came to 662.94, and the limit is 200.00 a night for 3 business nights. It was on the company card, so you owe this much.

    """
}

test "the balance is in the policy's currency, and says to whom it's due" {
  (advance, line) = each(
    (0, "Balance due to traveler: 650.00 EUR"),
    (650, "Balance due to traveler: 0.00 EUR"),
    (1650, "Balance due to employer: 1,000.00 EUR"),
  )
  var sheet = Sheet { ..samples.week_in_london([]), advance: money.Money(advance) }
  sheet.policy.currency = "EUR"
  expect text_of(sheet).lines().has(line)
}

test "each day has its own city, and a drive on a personal day earns nothing" {
  sheet = Sheet {
    legs: samples.london_and_paris(),
    personal_marks: Set.of([samples.march(2)]),
    drives: [samples.sample_drive(2, 20)],
  }

  text = text_of(sheet)
  expect text.contains("2027-03-03, London: 100.00\n2027-03-04, Paris: 60.00\n")
  expect text.contains("RECEIPTS\nNone\n\nMILEAGE\n2027-03-02, Tour: 0.00\n")
}

test "mistakes and warnings come before the reductions, each with its advice" {
  var sheet = Sheet { ..client_visit(), traveler: "" }
  sheet.receipts.push(samples.sample_on(6, :fare, 120))
  expect text_of(sheet).contains("""
    MISTAKES, WARNINGS AND REDUCTIONS
    The claim has no traveler (Must fix)
      Enter your name.
    Receipt 3 is dated Sat 6 Mar, a personal day (Check)
      It's allowed as on any day. Check that it was for business.
    Wed 3 Mar: partial day, left at 17:30 (-25.00)
    """)
}

test "what's entered can't add a line that says Saved" {
  forged = "Ada{each("\n", "\r", "\u{2028}", "\u{85}", "\x1b", "\u{202e}")}Status: Saved"
  var sheet = Sheet { ..client_visit(), traveler: forged, purpose: forged }
  sheet.legs[0].to = forged
  sheet.receipts[0].description = forged
  sheet.drives[0].route = forged
  text = text_of(sheet)
  expect text.lines().filter(line => line.starts_with("Status")) == ["Status: Draft"]
  expect text.lines().has("Traveler: Ada Status: Saved")
}
