// The forms for receipts and mileage, each with the function that reads it.
import time { Date }
import ./forms { Form, Invalid }
import ./mileage { Drive, Tenths }
import ./money { Currency, Rate, Ratio, Thousandths }
import ./policies { Category, Policy }
import ./receipts { Payer, Receipt }
import ./sheets { Sheet }

pub fn receipt(sheet: Sheet, at: Size) -> Form {
  var form = Form.blank("Receipt {at + 1}", [
    :date,
    :description,
    :category,
    :nights,
    :first_night,
    :payer,
    :amount,
    :personal_part,
    :currency,
    :rate,
  ])
  form.offer(:category, Category.all.map(category => Text(category.title)))

  // A new receipt has no payer, or one on the company card could be repaid by an oversight.
  form.offer(:payer, Payer.all.map(payer => Text(payer.title)))

  current = sheet.receipts.get(at) else {
    form.fill(:date, first_date(sheet))
    form.fill(:currency, sheet.policy.currency)
    return form
  }

  form.fill(:date, "{current.date}")
  form.fill(:description, current.description)
  form.fill(:category, current.category.title)
  if current.category == :lodging { form.fill(:nights, "{current.nights}") }
  if current.first_night is some(first_night) { form.fill(:first_night, "{first_night}") }
  form.fill(:payer, current.payer.title)
  form.fill(:amount, money.short_text(current.amount))
  if current.personal > 0 {
    form.fill(:personal_part, money.short_text(current.personal))
  }

  form.fill(:currency, current.currency)

  // A stale rate is left out, so that it has to be entered again.
  if current.currency != sheet.policy.currency and current.rate_into == sheet.policy.currency {
    form.fill(:rate, current.rate.text().without_trailing_zeros())
  }

  form
}

pub fn read_receipt(form: Form, rate_into: Currency) -> Receipt {
  date = form.date(:date)
  description = form.required_text(:description)
  category = Category.all[form.choice(:category)]
  nights = if category == :lodging { form.whole_number(:nights, 1, receipts.max_nights) } else { 1 }
  has_first_night = category == :lodging and not form.is_blank(:first_night)
  first_night: Date? = if has_first_night { form.date(:first_night) } else { none }
  payer = Payer.all[form.choice(:payer)]
  amount = form.number<Thousandths>(:amount, money.max_printed)
  personal: Thousandths = if form.is_blank(:personal_part) {
    0
  } else {
    form.number(:personal_part, amount)
  }

  currency = form.currency(:currency)

  // In the policy's currency, 1.250 is more likely a slip than a fraction of a cent.
  if currency == rate_into {
    message = "An amount in {currency} has two decimal places at most."
    if form.decimal_places(:amount) > 2 { fail Invalid { field: :amount, message } }
    if form.decimal_places(:personal_part) > 2 { fail Invalid { field: :personal_part, message } }
  }

  rate = read_rate(form, currency, rate_into)
  if money.convert(amount, rate) is none {
    fail Invalid {
      field: :rate,
      message: "That comes to more than {money.format(money.max_amount)} {rate_into}.",
    }
  }

  Receipt {
    date,
    description,
    category,
    nights,
    first_night,
    payer,
    amount,
    personal,
    currency,
    rate,
    rate_into,
  }
}

// Shows the conversion once the form is complete, so that a rate that's upside down is noticed.
pub fn conversion(form: Form, policy: Policy) -> Text? {
  entered = read_receipt(form, policy.currency) catch Invalid(_) { return none }
  if entered.currency == policy.currency { return none }
  printed = money.short_text(entered.amount).with_commas()
  converted = money.format(entered.total())
  "{printed} {entered.currency} comes to {converted} {policy.currency}."
}

fn read_rate(form: Form, currency: Currency, into: Currency) -> Rate {
  if form.is_blank(:rate) {
    if currency == into { return 1 }
    fail Invalid { field: :rate, message: "Enter what 1 {currency} is worth in {into}." }
  }

  rate = form.number<Ratio>(:rate, money.max_rate)
  if currency == into and rate != 1 {
    fail Invalid {
      field: :rate,
      message: "A receipt in {into} has no rate. Clear this, or change the currency.",
    }
  }

  Rate.of(rate) else fail Invalid { field: :rate, message: "A rate can't be zero." }
}

pub fn drive(sheet: Sheet, at: Size) -> Form {
  var form =
    Form.blank("Drive {at + 1}, in {sheet.policy.distance_unit.name}", [:date, :route, :distance])
  if sheet.drives.get(at) is some(current) {
    form.fill(:date, "{current.date}")
    form.fill(:route, current.route)
    form.fill(:distance, current.distance.text())
  } else {
    form.fill(:date, first_date(sheet))
  }

  form
}

pub fn read_drive(form: Form) -> Drive {
  Drive {
    date: form.date(:date),
    route: form.required_text(:route),
    distance: form.number<Tenths>(:distance, mileage.max_distance),
  }
}

fn first_date(sheet: Sheet) -> Text {
  if sheet.legs.first() is some(leg) { "{leg.departs.date}" } else { "" }
}
