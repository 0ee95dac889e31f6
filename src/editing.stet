// The form for each part of a sheet, and how a form that's filled in changes the sheet.
import ./fields { Subject }
import ./forms { Form, Input }
import ./money { Amount }
import ./sheets { Sheet }

pub fn form_for(sheet: Sheet, subject: Subject) -> Form {
  match subject {
    :trip => trip_form(sheet)
  }
}

// Returns the sheet with the form's values in it, or fails with the first field that's invalid.
pub fn apply(take sheet: Sheet, subject: Subject, form: Form) -> Sheet {
  match subject {
    :trip => read_trip(edit sheet, form)
  }

  sheet
}

fn trip_form(sheet: Sheet) -> Form {
  Form {
    title: "Trip",
    inputs: [
      Input(:traveler, sheet.traveler),
      Input(:purpose, sheet.purpose),
      Input(:advance, blank_if_zero(sheet.advance)),
    ],
  }
}

fn read_trip(edit sheet: Sheet, form: Form) {
  sheet.traveler = form.text(:traveler)
  sheet.purpose = form.text(:purpose)
  sheet.advance = form.optional_amount(:advance) else 0
}

fn blank_if_zero(amount: Amount) -> Text {
  if amount == 0 { "" } else { amount.text() }
}
