// The whole screen, and the keys that work on every page.
import extra/term_ui as ui
import extra/tui { Style }
import ./app { App, Page }
import ./claim_files { Status }
import ./dialogs
import ./money { Money }
import ./pages
import ./review
import ./review_page
import ./styles

pub fn show(edit app: App) {
  ui.intercept_keys(_ => {
    app.notice = none
    false
  })

  ui.row(() => {
    for page in Page.all { page_tab(edit app, page) }
    ui.spacer()
    status = app.status()
    ui.label("{status.title} ", style: status_style(status))
  })

  ui.separator()
  ui.column(height: :fill, padding: (1, 0), () => ui.component(app.page.name, () => {
    match app.page {
      :trip => pages.trip(edit app)
      :legs => pages.legs(edit app)
      :days => pages.days(edit app)
      :receipts => pages.receipts(edit app)
      :mileage => pages.mileage(edit app)
      :policy => pages.policy(edit app)
      :review => review_page.show(edit app)
    }
  }))

  if app.notice is some(notice) {
    style = if notice.is_error { styles.bad } else { styles.good }
    ui.column(padding: (1, 0), () => ui.text(notice.text, style: style))
  }

  ui.separator()
  totals_bar(app)
  if ui.is_pressed(:left) { app.turn_by(-1) }
  if ui.is_pressed(:right, help: "next") { app.turn_by(1) }
  if ui.is_pressed(:char('q'), help: "quit") { ui.quit() }
  ui.column(padding: (1, 0), () => ui.key_help())

  dialogs.form(edit app)
  dialogs.question(edit app)
}

fn page_tab(edit app: App, page: Page) {
  ui.row(() => {
    style = if page == app.page { Style { ..styles.accent, reverse: true } } else { styles.plain }
    ui.label(" {page.key} {page.title} ", style: style)
    if ui.is_clicked() or ui.is_pressed(:char(page.key)) { app.turn_to(page) }
  })
}

table status_style(status: Status) -> Style {
  :not_on_disk => styles.bad
  :draft       => styles.caution
  :saved       => styles.good
}

fn totals_bar(app: App) {
  totals = app.calculation.totals
  balance = review.balance(totals)
  balance_style = if totals.due_to_traveler() >= 0 { styles.good } else { styles.bad }
  currency = app.sheet.policy.currency
  ui.row(padding: (1, 0), () => {
    total("Employer repays", totals.employer_repays(), currency, styles.strong)
    total("Traveler owes", totals.traveler_owes(), currency, styles.strong)
    total(balance.title, balance.amount, currency, balance_style)
  })
}

fn total(title: Str, amount: Money, currency: Str, style: Style) {
  ui.column(width: :fill, () => {
    ui.label(title)
    ui.label("{money.format(amount)} {currency}", style: style)
  })
}
