// The pages on which a claim is entered.
import time { Date }
import unicode
import extra/term_ui as ui { TableColumn }
import ./app { App, Page }
import ./fields { Field, Subject, Target }
import ./itinerary { Leg }
import ./money { Money }
import ./policies { Meal }
import ./policy_forms
import ./styles
import ./words

// A line of a page that lists single values.
data Line { label: Text, value: Text, target: Target }

fn Line.new(target: Target, value: Str) -> Line {
  field = target.field
  Line {
    label: field.label,
    value: if value.is_empty() { field.placeholder } else { value },
    target,
  }
}

fn value_list(edit app: App, lines: [Line]) {
  app.row = ui.list("values", lines.size, app.row, at => {
    line = lines[at]
    ui.row(gap: 1, () => {
      ui.label(line.label, width: :fixed(26))
      ui.label(line.value, width: :fill)
    })
  })

  if ui.is_pressed(:enter, help: "edit") { app.open(lines[app.row].target) }
}

fn text_column(title: Str, width: ui.Length = :fit) -> TableColumn { TableColumn { title, width } }

fn number_column(title: Str) -> TableColumn { TableColumn { title, width: :fit, align: :right } }

// Returns the selected row. `cells` is only called for the rows that are on the screen.
fn text_table(
  columns: [TableColumn],
  count: Size,
  selected: Size,
  if_empty: Str,
  cells: fn(Size) -> List<Text>,
) -> Size {
  if count == 0 {
    ui.text(if_empty, style: styles.muted)
    return 0
  }

  var is_cut = false
  now_selected = ui.table_list("table", columns, count, selected, (row, at) => {
    (text, column) = (cells(row)[at], columns[at])
    ui.label(text, align: column.align)

    // A column that fills gives up its room before any figure is cut, so that's the one to measure.
    if row == selected and column.width == :fill {
      needed = max(unicode.display_width(text), unicode.display_width(column.title))
      ui.with_size(height: :fixed(0), (width, _) => if width < needed { is_cut = true })
    }
  })

  if is_cut { whole_row(columns, cells(now_selected)) }
  now_selected
}

// Repeats a row below the table that has no room for it. A pasted page mustn't crowd the table out.
fn whole_row(columns: [TableColumn], cells: [Text]) {
  var parts = List<Text>()
  for at, cell in cells {
    if not cell.is_empty() { parts.push("{columns[at].title}: {cell}") }
  }

  ui.separator()
  ui.column(height: :at_most(5), () => ui.text(parts.join("; ")))
}

// The keys of a page that lists `count` items.
fn list_keys(edit app: App, count: Size, first_field: Field, item: fn(Size) -> Subject) {
  if ui.is_pressed(:char('a'), help: "add") { app.open(Target(item(count), first_field)) }
  if count == 0 { return }
  if ui.is_pressed(:enter, help: "edit") { app.open(Target(item(app.row), first_field)) }
  remove_key(edit app, item(app.row))
}

fn remove_key(edit app: App, subject: Subject) {
  if ui.is_pressed(:char('x'), help: "remove") or ui.is_pressed(:delete) {
    app.question = :remove(subject)
  }
}

pub fn trip(edit app: App) {
  lines = [
    Line(Target(:trip, :traveler), app.sheet.traveler),
    Line(Target(:trip, :purpose), app.sheet.purpose),
    Line(Target(:trip, :advance), money.format(app.sheet.advance)),
  ]
  value_list(edit app, lines)
}

pub fn legs(edit app: App) {
  columns = [
    number_column("#"),
    text_column("From", :fill),
    text_column("Departs", :fixed(17)),
    text_column("To", :fill),
    text_column("Arrives", :fixed(17)),
    number_column("Takes"),
  ]
  count = app.sheet.legs.size
  if_empty = "No legs yet. Press a to add each one, from leaving home to coming back."
  app.row = text_table(columns, count, app.row, if_empty, at => {
    leg = app.sheet.legs[at]
    [
      "{at + 1}",
      leg.from,
      "{leg.departs.date} {leg.departs.clock()}",
      leg.to,
      "{leg.arrives.date} {leg.arrives.clock()}",
      words.duration(leg.minutes_taken()),
    ]
  })

  list_keys(edit app, count, :origin, at => :leg(at))
  if count > 1 and ui.is_pressed(:char('u'), help: "move up") { app.move_leg_up() }
}

pub fn days(edit app: App) {
  columns = [
    text_column("Day", :fixed(11)),
    text_column("City", :fill),
    number_column("Away"),
    number_column("Rate"),
    number_column("Partial"),
    TableColumn { title: "Provided", width: :fit, align: :center },
    number_column("Meals"),
    number_column("Allowance"),
  ]
  count = app.calculation.days.size
  if_empty =
    "The days come from the legs on page {Page.legs.key}. Mark provided meals here afterward."
  app.row = text_table(columns, count, app.row, if_empty, at => {
    day = app.calculation.days[at]
    [
      words.day(day.travel.date),
      app.sheet.legs[day.travel.leg].to,
      words.duration(day.travel.minutes_away),
      money.format(day.allowance.rate),
      if day.allowance.is_personal_day { "Personal" } else { cut_text(day.allowance.length_cut) },
      Meal.all.map(meal => meal_mark(meal, day.provided.at(meal))).join(" "),
      cut_text(Meal.all.sum(meal => day.allowance.meal_cuts.at(meal))),
      money.format(day.allowance.paid),
    ]
  })

  if count == 0 { return }
  for meal in Meal.all {
    if ui.is_pressed(:char(Char(meal.name[0])), help: meal.name) { app.toggle_meal(meal) }
  }

  if ui.is_pressed(:char('p'), help: "personal") { app.toggle_personal_mark() }
  if ui.is_pressed(:enter, help: "edit") {
    app.open(Target(:day(app.calculation.days[app.row].travel.date), :breakfast))
  }
}

fn meal_mark(meal: Meal, is_provided: Bool) -> Text {
  if is_provided { meal.name.first_bytes(1).upper_ascii() } else { "·" }
}

fn cut_text(cut: Money) -> Text {
  if cut == 0 { "" } else { money.format(-cut) }
}

pub fn receipts(edit app: App) {
  columns = [
    number_column("#"),
    text_column("Date"),
    text_column("Description", :fill),
    text_column("Paid with", :fixed(12)),
    number_column("Amount"),
    number_column("Converted"),
    number_column("Allowed"),
    number_column("Disallowed"),
  ]
  count = app.sheet.receipts.size
  if_empty = "No receipts yet. Press a to add one, including those on the company card."
  app.row = text_table(columns, count, app.row, if_empty, at => {
    receipt = app.sheet.receipts[at]
    split = receipt.split(app.sheet.policy, app.calculation.personal_days)
    [
      "{at + 1}",
      receipt_date(receipt.date, app.sheet.legs),
      receipt.description,
      receipt.payer.title,
      "{money.short_text(receipt.amount).with_commas()} {receipt.currency}",
      money.format(split.total),
      money.format(split.allowed),
      money.format(split.disallowed()),
    ]
  })

  list_keys(edit app, count, :date, at => :receipt(at))
}

// On 80 columns the year would crowd out the description, so it's left out if it's the trip's.
fn receipt_date(date: Date, legs: [Leg]) -> Text {
  if legs.first()?.departs.date.year == date.year { words.day_and_month(date) } else { "{date}" }
}

pub fn mileage(edit app: App) {
  columns = [
    number_column("#"),
    text_column("Date", :fixed(11)),
    text_column("Route", :fill),
    number_column("Distance"),
    number_column("Rate"),
    number_column("Repaid"),
  ]
  count = app.sheet.drives.size
  if_empty = "No mileage yet. Press a to add a drive in your own car."
  app.row = text_table(columns, count, app.row, if_empty, at => {
    drive = app.sheet.drives[at]
    policy = app.sheet.policy
    [
      "{at + 1}",
      "{drive.date}",
      drive.route,
      "{drive.distance} {policy.distance_unit.name}",
      "{policy.mileage_rate}",
      money.format(drive.earns(policy, app.calculation.personal_days)),
    ]
  })

  list_keys(edit app, count, :date, at => :drive(at))
}

pub fn policy(edit app: App) {
  ui.text(
    "This claim's policy. Press w to make it the company's, or l to load theirs.",
    style: styles.muted,
  )
  var lines = policy_forms.rules(app.sheet.policy).inputs
    .map(input => Line(Target(:policy, input.field), input.text))
  for at, entry in app.sheet.policy.city_rates {
    target = Target(:city_rate(at), :city_rate)
    lines.push(Line { label: "Rate for {entry.city}", value: entry.rate.text(), target })
  }

  value_list(edit app, lines)
  if ui.is_pressed(:char('a'), help: "add a city") {
    app.open(Target(:city_rate(app.sheet.policy.city_rates.size), :city))
  }

  subject = lines[app.row].target.subject
  if subject is :city_rate(_) { remove_key(edit app, subject) }
  if ui.is_pressed(:char('w')) { app.question = :save_policy }
  if ui.is_pressed(:char('l')) { app.question = :load_policy }
}
