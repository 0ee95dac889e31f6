// What Saved means once another window, or anything else, has changed the claim's file.
import io
import system { FakeDisk }
import ../app
import ../claim_files
import ../samples { week_in_london }
import ../sheets { Sheet }
import ./helpers {
  User, delete, down, expect_in_statement, open_window, saved_week, single_spaced, statement,
}

with Fs, Disk, FileInfo, FileControl = FakeDisk.new()

test "once another window has saved other figures, neither t nor s leaves this one saying Saved" {
  var first = saved_week(), second = open_window()
  expect second.press("3{down.repeat(3)}p7s").contains("550.00 USD")
  theirs = io.read_text("trip.json")

  (key, reason) = each(
    ("t", "The statement is in trip.txt. The claim's file has changed"),
    ("s", "The claim isn't saved: something else has changed the file"),
  )
  expect first.press(key).contains(reason) and first.status() == "Draft"
  _ = first.press("t")
  expect_in_statement(["Status: Draft", "Employer repays: 650.00 USD"])
  expect io.read_text("trip.json") == theirs
}

test "another window's draft leaves the claim saved, even after it has stopped a save" {
  var first = saved_week(), second = open_window()
  _ = second.press("3{down.repeat(3)}p")
  if each(false, true) {
    expect first.press("s").contains("something else has changed the file")
  }

  _ = first.press("t")
  expect first.app.notice == app.Notice { text: "The statement is in trip.txt." }
  expect first.status() == "Saved"
  expect_in_statement(["Status: Saved", "Employer repays: 650.00 USD"])
}

test "a claim whose file was deleted is a draft until it's saved again" {
  var user = saved_week()
  io.remove("trip.json")
  expect user.press("t").contains("The claim's file is missing") and not io.exists("trip.json")
  expect_in_statement(["Status: Draft"])

  if each(false, true) { _ = user.press("3bb7") }
  expect user.status() == "Draft"
  _ = user.press("st")
  expect user.status() == "Saved"
  expect_in_statement(["Status: Saved"])
}

test "neither putting a deleted file back nor dropping a change makes its claim Saved again" {
  var user = saved_week()
  original = io.read_text("trip.json")
  io.remove("trip.json")
  _ = user.press("t")
  io.save("trip.json", original)

  expect user.press("3b").contains("630.00 USD")
  expect user.press("7ry").contains("650.00 USD") and user.status() == "Draft"
  _ = user.press("t")
  expect_in_statement(["Status: Draft"])

  _ = user.press("st")
  expect user.status() == "Saved"
  expect_in_statement(["Status: Saved"])
}

test "a claim whose file was replaced or cut short is a draft, and t leaves that file alone" {
  var user = saved_week()
  whole = io.read_text("trip.json")
  (text, reason) = each(
    (claim_files.open("new.json").0.text_with_draft(week_in_london([])), "has changed"),
    (Text(whole.first_bytes(200)), "can't be read"),
  )
  io.save("trip.json", text)
  expect user.press("t").contains("The claim's file {reason}") and user.status() == "Draft"
  expect_in_statement(["Status: Draft"])
  expect io.read_text("trip.json") == text
}

test "a claim whose file may not be read is a draft, even once it can be read again" {
  var user = saved_week()
  Fs.denied = ["trip.json"]
  expect user.press("t").contains("The statement is in trip.txt. The claim's file can't be read")
  Fs.denied = []
  _ = user.press("t")
  expect_in_statement(["Status: Draft"])
}

test "a claim's file that can't be read is reported, even if the statement can't be written" {
  var user = saved_week()
  Fs.denied = ["trip.json", "trip.txt"]
  page = single_spaced(user.press("t"))
  expect page.contains("Can't write the statement") and page.contains("file can't be read")
  expect user.status() == "Draft"
}

table Move    | keys: Str {
  toggle_meal | "3b"
  save        | "7s"
  write       | "7t"
}

type Mishap = delete | cut_short | change_figure | put_back
type Event = first(Move) | second(Move) | reopen_second | outside(Mishap)
type Events = List<Event> where it.size <= 20

fn Mishap.happen(self, original: Str) {
  match self {
    :delete => io.remove("trip.json")
    :cut_short => io.save("trip.json", original.first_bytes(200))
    :change_figure => io.save("trip.json", original.replace("650.00", "999.00"))
    :put_back => io.save("trip.json", original)
  }
}

fn claim_text() -> Text? {
  io.read_text("trip.json") catch io.Error { reason: :missing, .. } { none }
}

// Whether someone who paid from the file would be paying for this sheet.
fn is_saved_on_disk(sheet: Sheet) -> Bool {
  (file, _) = claim_files.open("trip.json") catch _ { return false }
  file.last_saved is some(saved) and saved.sheet == sheet and saved.has_right_figures()
}

// `was_found_unsaved` is whether a t or an s has done so since this window's last save.
fn User.expect_true_status(edit self, move: Move, edit was_found_unsaved: Bool) {
  (said_saved, text_before) = (@status() == "Saved", claim_text())
  screen = @press(move.keys)
  is_on_disk = is_saved_on_disk(@app.sheet)
  if move != :toggle_meal and said_saved {
    was_found_unsaved = not is_on_disk
    expect (@status() == "Saved") == is_on_disk
  }

  if screen.contains("The claim is saved.") {
    was_found_unsaved = false
    expect @status() == "Saved"
  }

  if @status() == "Saved" { expect is_on_disk and not was_found_unsaved }
  if move == :write {
    expect statement().contains("Status: Saved") == (said_saved and is_on_disk)
    expect screen.contains("The claim's file") == (said_saved and not is_on_disk)
    expect claim_text() == text_before
  }
}

test "whatever happens to the file, a statement only says Saved of the claim that's saved in it" (
  events: Events,
) {
  var first = saved_week(), second = open_window(), was_found_unsaved = [false, false]
  original = io.read_text("trip.json")
  for event in events + [:first(:write), :second(:write)] {
    match event {
      :first(move) => first.expect_true_status(move, edit was_found_unsaved[0])
      :second(move) => second.expect_true_status(move, edit was_found_unsaved[1])
      :reopen_second => {
        second = open_window() catch app.CannotStart(_) { continue }
        was_found_unsaved[1] = false
      }
      :outside(mishap) => mishap.happen(original)
    }
  }
}
