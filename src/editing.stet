// Finds the form for each part of a sheet, and changes the sheet when one is filled in.
import time { Date }
import ./expense_forms
import ./fields { Subject }
import ./forms { Form }
import ./policies { Policy }
import ./policy_forms
import ./sheets { Sheet }
import ./trip_forms

pub fn form_for(sheet: Sheet, subject: Subject) -> Form {
  match subject {
    :trip => trip_forms.trip(sheet)
    :leg(at) => trip_forms.leg(sheet.legs, at)
    :day(date) => trip_forms.day(sheet, date)
    :receipt(at) => expense_forms.receipt(sheet, at)
    :drive(at) => expense_forms.drive(sheet, at)
    :policy => policy_forms.rules(sheet.policy)
    :city_rate(at) => policy_forms.city_rate(sheet.policy, at)
  }
}

// Whether only the item at this position was changed or added.
pub spec fn keeps_others<T: Exact>(was: [T], now: [T], at: Size) -> Bool {
  now.size == max(was.size, at + 1)
    and at <= was.size
    and every other in 0..was.size { other == at or identical(now[other], was[other]) }
}

pub spec fn changes_only(subject: Subject, was: Sheet, now: Sheet) -> Bool {
  match subject {
    :trip => identical(now, Sheet {
      ..was,
      traveler: now.traveler,
      purpose: now.purpose,
      advance: now.advance,
    })
    :leg(at) =>
      identical(now, Sheet { ..was, legs: now.legs }) and keeps_others(was.legs, now.legs, at)
    :day(date) => identical(now, Sheet {
      ..was,
      meals: now.meals,
      personal_marks: now.personal_marks,
    })
      and every other: Date {
        other == date
          or (now.meals.get(other) == was.meals.get(other)
            and now.personal_marks.has(other) == was.personal_marks.has(other))
      }
    :receipt(at) => identical(now, Sheet { ..was, receipts: now.receipts })
      and keeps_others(was.receipts, now.receipts, at)
    :drive(at) => identical(now, Sheet { ..was, drives: now.drives })
      and keeps_others(was.drives, now.drives, at)
    :policy => identical(now, Sheet { ..was, policy: now.policy })
      and now.policy.city_rates == was.policy.city_rates
    :city_rate(at) => identical(now, Sheet {
      ..was,
      policy: Policy { ..was.policy, city_rates: now.policy.city_rates },
    }) and keeps_others(was.policy.city_rates, now.policy.city_rates, at)
  }
}

// Returns the sheet with the form's values in it, or fails with the first field that's invalid.
pub fn apply(take sheet: Sheet, subject: Subject, form: Form) -> Sheet {
  // Accepting one form loses nothing that was entered in another.
  claim if succeeds { changes_only(subject, old sheet, result) }

  match subject {
    :trip => trip_forms.read_trip(edit sheet, form)
    :leg(at) => put(edit sheet.legs, at, trip_forms.read_leg(form))
    :day(date) => trip_forms.read_day(edit sheet, date, form)
    :receipt(at) => {
      receipt = expense_forms.read_receipt(form, sheet.policy.currency)
      put(edit sheet.receipts, at, receipt)
    }
    :drive(at) => put(edit sheet.drives, at, expense_forms.read_drive(form))
    :policy => sheet.policy = policy_forms.read_rules(form, sheet.policy.city_rates)
    :city_rate(at) => {
      city_rate = policy_forms.read_city_rate(form, sheet.policy, at)
      put(edit sheet.policy.city_rates, at, city_rate)
    }
  }

  sheet
}

pub fn remove(take sheet: Sheet, subject: Subject) -> Sheet {
  match subject {
    :leg(at) => _ = sheet.legs.remove(at)
    :receipt(at) => _ = sheet.receipts.remove(at)
    :drive(at) => _ = sheet.drives.remove(at)
    :city_rate(at) => _ = sheet.policy.city_rates.remove(at)
    :trip | :day(_) | :policy => panic("only an item of a list is offered for removal")
  }

  sheet
}

fn put<T: Owned>(edit items: List<T>, at: Size, take item: T) {
  if at == items.size { items.push(item) } else { items[at] = item }
}
