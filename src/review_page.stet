// The page that explains a claim, and leads back to the fields behind it.
import extra/term_ui as ui
import extra/tui { Style }
import ./app { App }
import ./calculations { Totals }
import ./checks { Severity }
import ./fields { Target }
import ./money
import ./review { Figure, Item }
import ./styles

fn item_at(app: App, at: Size) -> Item {
  review.item_at(app.sheet, app.calculation, app.findings, at)
}

table item_style(severity: Severity?) -> Style {
  some(:mistake) => styles.bad
  some(:warning) => styles.caution
  none           => styles.strong
}

pub fn show(edit app: App) {
  proved require app.page == :review

  breakdown(app.calculation.totals)
  ui.separator()
  item_list(edit app)

  if ui.is_pressed(:char('s'), help: "save") { app.save() }
  if ui.is_pressed(:char('t'), help: "statement") { app.write_statement() }
  if app.file.can_revert(app.sheet) and ui.is_pressed(:char('r'), help: "revert") {
    app.question = :revert
  }
}

fn breakdown(totals: Totals) {
  ui.row(gap: 4, () => {
    ui.column(width: :fill, () => {
      ui.label("The employer repays", style: styles.accent)
      for figure in review.repaid(totals) { figure_row(figure) }
    })

    ui.column(width: :fill, () => {
      ui.label("The traveler owes", style: styles.accent)
      for figure in review.owed(totals) { figure_row(figure) }
      ui.label("Card spending is never repaid.", style: styles.muted)
    })
  })
}

fn figure_row(figure: Figure) {
  ui.row(gap: 1, () => {
    ui.label(figure.title, width: :fill)
    ui.label(money.format(figure.amount))
  })
}

fn item_list(edit app: App) {
  count = app.findings.size + app.calculation.reductions.size
  if count == 0 { return ui.text("Nothing has been taken off this claim.") }
  app.row = ui.list("items", count, app.row, at => {
    item = item_at(app, at)
    ui.row(gap: 1, style: item_style(item.severity), () => {
      ui.label(item.explanation.title, width: :fill)
      ui.label(item.tag)
    })

    ui.column(padding: (2, 0), () => ui.text(item.explanation.reason))
  })

  selected = item_at(app, app.row).explanation
  if ui.is_pressed(:enter, help: "to field") { app.open(selected.entry) }
  if selected.rule is some(rule) and ui.is_pressed(:char('p'), help: "to policy") {
    app.open(Target(:policy, rule))
  }
}
