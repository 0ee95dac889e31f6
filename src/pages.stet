// The pages on which a claim is entered.
import extra/term_ui as ui
import ./app { App }
import ./fields { Target }
import ./money

// A line of a page that lists single values.
data Line { label: Text, value: Text, target: Target }

fn Line.new(target: Target, value: Str) -> Line {
  Line { label: target.field.label, value, target }
}

fn value_list(edit app: App, lines: [Line]) {
  app.row = ui.list("values", lines.size, app.row, at => {
    line = lines[at]
    ui.row(gap: 1, () => {
      ui.label(line.label, width: :fixed(26))
      ui.label(line.value, width: :fill)
    })
  })

  if ui.is_pressed(:enter, help: "edit") { app.open(lines[app.row].target) }
}

pub fn trip(edit app: App) {
  lines = [
    Line(Target(:trip, :traveler), app.sheet.traveler),
    Line(Target(:trip, :purpose), app.sheet.purpose),
    Line(Target(:trip, :advance), money.format(app.sheet.advance)),
  ]
  value_list(edit app, lines)
}
