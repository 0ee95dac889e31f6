// Checks each receipt's rate, date and amount.
part of checks

fn stale_rates(sheet: Sheet) -> List<Finding> {
  claim are_all_on(result, :mistake, [:rate])
  claim result.is_empty()
    == every receipt in sheet.receipts { receipt.rate_into == sheet.policy.currency }

  var found = List<Finding>()
  for at, receipt in sheet.receipts {
    if receipt.rate_into != sheet.policy.currency {
      title = "Receipt {at + 1} isn't converted to {sheet.policy.currency}"
      advice = "It was entered when the policy's currency was {receipt.rate_into}. The totals are wrong until its form is accepted again."
      found.push(mistake(Target(:receipt(at), :rate), title, advice))
    }
  }

  found
}

// Whether this is a fare or other business receipt that's dated on a personal day.
pub spec fn is_doubtful_spending(receipt: Receipt, personal_days: PersonalDays) -> Bool {
  receipt.category is :fare | :other and personal_days.day_numbers.has(receipt.date.day_number())
}

// Fares and other business spending are billed on any day, so this is only a warning.
fn doubtful_spending(entered: [Receipt], personal_days: PersonalDays) -> List<Finding> {
  claim are_all_on(result, :warning, [:date])
  claim every at, receipt in entered {
    lines_on(result, :receipt(at), :date) == Int(is_doubtful_spending(receipt, personal_days))
  }

  var found = List<Finding>()
  for at, receipt in entered {
    invariant every other, seen in entered {
      lines_on(found, :receipt(other), :date)
        == Int(other < at and is_doubtful_spending(seen, personal_days))
    }

    if receipt.category is :fare | :other and personal_days.has(receipt.date) {
      title = "Receipt {at + 1} is dated {words.day(receipt.date)}, a personal day"
      advice = "It's allowed as on any day. Check that it was for business."
      found.push(warning(Target(:receipt(at), :date), title, advice))
    }
  }

  found
}

// Whether they have the same date, and the same amount either as printed or as converted.
pub spec fn may_be_one_payment(one: Receipt, other: Receipt) -> Bool {
  one.date == other.date
    and ((one.currency == other.currency and one.amount == other.amount)
      or money.nearest_cents(one.amount, one.rate) == money.nearest_cents(other.amount, other.rate))
}

pub spec fn repeats_payment(entered: [Receipt], at: Int) -> Bool {
  at < entered.size and any earlier in 0..at { may_be_one_payment(entered[earlier], entered[at]) }
}

// A card payment that's entered again as the traveler's own would be repaid. But two equal fares in
// one day are common, so this is only a warning.
fn duplicates(entered: [Receipt]) -> List<Finding> {
  claim are_all_on(result, :warning, [:amount])
  claim every at, _ in entered {
    lines_on(result, :receipt(at), :amount) == Int(repeats_payment(entered, at))
  }

  var found = List<Finding>()
  var first_printed = Map<(Date, Text, Int), Size>(), first_converted = Map<(Date, Int), Size>()
  for at, receipt in entered {
    invariant every other, _ in entered {
      lines_on(found, :receipt(other), :amount)
        == Int(other < at and repeats_payment(entered, other))
    }

    invariant every key, seen in first_printed { seen < at and key == as_printed(entered[seen]) }
    invariant every key, seen in first_converted {
      seen < at and key == as_converted(entered[seen])
    }

    // No earlier receipt is missed, since each is in both maps.
    invariant every seen in entered[..at] {
      first_printed.has(as_printed(seen)) and first_converted.has(as_converted(seen))
    }

    first = min(
      first_printed.get_or_insert(as_printed(receipt), at),
      first_converted.get_or_insert(as_converted(receipt), at),
    )
    if first != at {
      title = "Receipt {at + 1} has the same date and amount as receipt {first + 1}"
      found.push(
        warning(Target(:receipt(at), :amount), title, "If they're one payment, remove one of them.")
      )
    }
  }

  found
}

fn as_printed(receipt: Receipt) -> (Date, Text, Int) {
  (receipt.date, receipt.currency, receipt.amount.units)
}

fn as_converted(receipt: Receipt) -> (Date, Int) { (receipt.date, receipt.total().units) }
