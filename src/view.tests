// These tests type into the view, with no terminal.
import ./sheets { Sheet }

const down = "\x1b[B"
const escape = "\x1b"
const clear = "\x15"

type User { app: App, session: ui.Session }

fn User.new(take sheet: Sheet = Sheet {}) -> User {
  User { app: App.new(sheet), session: ui.Session.new((80, 24)) }
}

// Returns the text on the screen after these keys are typed.
fn User.press(edit self, keys: Str) -> Text {
  @session.send_keys(keys)
  @session.render((edit provider) => with ui.View = edit provider { show(edit @app) }).text()
}

test "the trip's details are entered in a form" {
  var user = User()
  expect user.press("\rAda Quill\tTrade fair{down}1200\r").contains("1,200.00")
  expect user.app.sheet == Sheet { traveler: "Ada Quill", purpose: "Trade fair", advance: 1200 }
}

test "a form opens at the selected field" {
  var user = User()
  _ = user.press("{down}{down}\r")
  expect user.session.focused_name() == "advance"
}

test "an invalid field gets the focus, and nothing changes until it's corrected" {
  var user = User()
  expect user.press("\rAda\t\t12,50\t\r").contains("without commas")
  expect user.session.focused_name() == "advance" and user.app.sheet == Sheet {}
  expect not user.press("{clear}12.50").contains("without commas")
  _ = user.press("\r")
  expect user.app.sheet == Sheet { traveler: "Ada", advance: 12.50 }
}

test "Esc drops what was typed, and q in a form is only a letter" {
  var user = User()
  _ = user.press("\rq{escape}")
  expect user.app.editor is none and user.app.sheet == Sheet {} and not user.session.has_quit()
}
