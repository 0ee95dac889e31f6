// The page that explains a claim, and leads back to the fields behind it.
import extra/term_ui as ui
import extra/tui { Style }
import ./app { App }
import ./fields { Target }
import ./money { Money }
import ./reductions { Explanation }
import ./statements { Totals }
import ./styles

// `tag` is shown to the right of the title.
data Item { explanation: Explanation, tag: Text, style: Style }

// The findings come first, and then the reductions.
fn item_at(app: App, at: Size) -> Item {
  if app.findings.get(at) is some(finding) {
    explanation = Explanation {
      title: finding.title,
      reason: finding.advice,
      entry: finding.target,
    }

    return match finding.severity {
      :mistake => Item { explanation, tag: "Must fix", style: styles.bad }
      :warning => Item { explanation, tag: "Check", style: styles.caution }
    }
  }

  reduction = app.statement.reductions[at - app.findings.size]
  Item {
    explanation: reductions.explain(
      reduction.cause, app.sheet, app.statement.days, app.statement.personal_days,
    ),
    tag: money.format(-reduction.amount),
    style: styles.strong,
  }
}

pub fn show(edit app: App) {
  proved require app.page == :review

  breakdown(app.statement.totals)
  ui.separator()
  item_list(edit app)

  if ui.is_pressed(:char('s'), help: "save") { app.save() }
  can_revert = app.file.saved is not none and not app.file.has_saved(app.sheet)
  if can_revert and ui.is_pressed(:char('r'), help: "revert") { app.question = :revert }
}

fn breakdown(totals: Totals) {
  ui.row(gap: 4, () => {
    ui.column(width: :fill, () => {
      ui.label("The employer repays", style: styles.accent)
      figure("Meal allowances", totals.allowances)
      figure("Receipts, own money", totals.own_receipts_allowed)
      figure("Mileage", totals.mileage)
    })

    ui.column(width: :fill, () => {
      ui.label("The traveler owes", style: styles.accent)
      figure("Cash advance", totals.advance)
      figure("Disallowed on the card", totals.card_receipts_disallowed)
      ui.label("Card spending is never repaid.", style: styles.muted)
    })
  })
}

fn figure(title: Str, amount: Money) {
  ui.row(gap: 1, () => {
    ui.label(title, width: :fill)
    ui.label(money.format(amount))
  })
}

fn item_list(edit app: App) {
  count = app.findings.size + app.statement.reductions.size
  if count == 0 { return ui.text("Nothing has been taken off this claim.") }
  app.row = ui.list("items", count, app.row, at => {
    item = item_at(app, at)
    ui.row(gap: 1, style: item.style, () => {
      ui.label(item.explanation.title, width: :fill)
      ui.label(item.tag)
    })

    ui.column(padding: (2, 0), () => ui.text(item.explanation.reason))
  })

  selected = item_at(app, app.row).explanation
  if ui.is_pressed(:enter, help: "to field") { app.open(selected.entry) }
  if selected.rule is some(rule) and ui.is_pressed(:char('p'), help: "to policy") {
    app.open(Target(:policy, rule))
  }
}
