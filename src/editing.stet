// Finds the form for each part of a sheet, and changes the sheet when one is filled in.
import ./expense_forms
import ./fields { Subject }
import ./forms { Form }
import ./policy_forms
import ./sheets { Sheet }
import ./trip_forms

pub fn form_for(sheet: Sheet, subject: Subject) -> Form {
  match subject {
    :trip => trip_forms.trip(sheet)
    :leg(at) => trip_forms.leg(sheet.legs, at)
    :meals(date) => trip_forms.meals(sheet, date)
    :receipt(at) => expense_forms.receipt(sheet, at)
    :drive(at) => expense_forms.drive(sheet, at)
    :policy => policy_forms.rules(sheet.policy)
    :city_rate(at) => policy_forms.city_rate(sheet.policy, at)
  }
}

// Returns the sheet with the form's values in it, or fails with the first field that's invalid.
pub fn apply(take sheet: Sheet, subject: Subject, form: Form) -> Sheet {
  match subject {
    :trip => trip_forms.read_trip(edit sheet, form)
    :leg(at) => put(edit sheet.legs, at, trip_forms.read_leg(form))
    :meals(date) => sheet.set_meals(date, trip_forms.read_meals(form))
    :receipt(at) => {
      receipt = expense_forms.read_receipt(form, sheet.policy.currency)
      put(edit sheet.receipts, at, receipt)
    }
    :drive(at) => put(edit sheet.drives, at, expense_forms.read_drive(form))
    :policy => sheet.policy = policy_forms.read_rules(form, sheet.policy.city_rates)
    :city_rate(at) => {
      city_rate = policy_forms.read_city_rate(form, sheet.policy, at)
      put(edit sheet.policy.city_rates, at, city_rate)
    }
  }

  sheet
}

pub fn remove(take sheet: Sheet, subject: Subject) -> Sheet {
  match subject {
    :leg(at) => _ = sheet.legs.remove(at)
    :receipt(at) => _ = sheet.receipts.remove(at)
    :drive(at) => _ = sheet.drives.remove(at)
    :city_rate(at) => _ = sheet.policy.city_rates.remove(at)
    :trip | :meals(_) | :policy => panic("only an item of a list is offered for removal")
  }

  sheet
}

fn put<T: Owned>(edit items: List<T>, at: Size, take item: T) {
  if at == items.size { items.push(item) } else { items[at] = item }
}
