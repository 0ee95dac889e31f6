// The whole screen, and the keys that work on every page.
import extra/term_ui as ui
import ./app { App }
import ./dialogs
import ./pages

pub fn show(edit app: App) {
  ui.column(height: :fill, padding: (1, 0), () => pages.trip(edit app))
  if ui.is_pressed(:char('q'), help: "quit") { ui.quit() }
  ui.key_help()
  dialogs.form(edit app)
}
