// What the screen's tests share. They type into the view, with a fake disk and no terminal.
import io
import system
import extra/term_ui as ui
import extra/tui
import ../app { App }
import ../claim_files
import ../fields { Target }
import ../samples { week_in_london }
import ../sheets { Sheet }
import ../view

pub const down = "\x1b[B"
pub const left = "\x1b[D"
pub const right = "\x1b[C"
pub const delete = "\x1b[3~"
pub const escape = "\x1b"
pub const clear = "\x15"

// Someone at an 80 by 24 window on trip.json.
pub data User { app: App, session: ui.Session }

pub fn User.new(take sheet: Sheet = Sheet {}) -> User {
  User {
    app: App.new(claim_files.open("trip.json").0, sheet, "policy.json"),
    session: ui.Session.new((80, 24)),
  }
}

// Starts as the program does, from what's on disk.
pub fn open_window(claim_name: system.Setting = "trip.json") -> User {
  User { app: App.start(claim_name, "policy.json"), session: ui.Session.new((80, 24)) }
}

pub fn saved_week() -> User {
  var user = User(week_in_london([]))
  expect user.press("7s").contains("The claim is saved.")
  user
}

pub fn User.frame(edit self) -> tui.Frame {
  @session.render((edit provider) => with ui.View = edit provider { view.show(edit @app) })
}

// Returns the text on the screen after these keys are typed.
pub fn User.press(edit self, keys: Str) -> Text {
  @session.send_keys(keys)
  @frame().text()
}

// What the top line says after the last page's name.
pub fn User.status(edit self) -> Text {
  screen = @press("")
  (screen.lines()[0].cut_text("Review").1 else panic("each page has a tab")).trim()
}

pub fn User.daily_allowances(self) -> Text {
  @app.calculation.days.map(day => day.allowance.paid.text()).join(" ")
}

// Expects the key to open a form with the cursor in this field, and then closes it.
pub fn User.expect_jump(edit self, key: Str, target: Target) {
  _ = @press(key)
  expect @app.editor?.subject == target.subject and @session.focused_name() == target.field.name
  _ = @press(escape)
}

// Expects the review page to have just these lines, each with its words and where Enter leads.
pub fn User.expect_review(edit self, lines: [(Str, Target)]) {
  expect @app.findings.size + @app.calculation.reductions.size == lines.size
  _ = @press("17")
  for (words, target) in lines {
    expect has_line(ui.highlighted_text(@frame()), words)
    @expect_jump("\r", target)
    _ = @press(down)
  }
}

pub fn single_spaced(text: Str) -> Text { text.words().list().join(" ") }

// Whether the screen has a line with just these words, however they're spaced.
pub fn has_line(screen: Str, words: Str) -> Bool {
  screen.lines().any(line => single_spaced(line) == words)
}

pub fn saved_claim() -> claim_files.SavedClaim? { claim_files.open("trip.json").0.last_saved }

pub fn saved_sheet() -> Sheet? { saved_claim()?.sheet }

pub fn statement() -> Text { io.read_text("trip.txt") }

pub fn expect_in_statement(lines: [Str]) {
  written = statement().lines().map(line => copy line)
  for line in lines { expect written.has(line) }
}

// The statement's lines from this heading up to the next one.
pub fn stated_under(heading: Str) -> List<Text> {
  text = statement()
  rest = text.cut_text("\n{heading}\n").1 else panic("it has each heading")
  rest.cut_text("\n\n").0.lines().filter(line => line != "None").map(line => single_spaced(line))
}
