// Writing the approver's statement.
import file_details
import io
import system { FakeDisk }
import ../claim_files
import ../samples { Trip, client_visit, sample_on, week_in_london }
import ./helpers {
  User, down, escape, expect_in_statement, has_line, open_window, saved_sheet, saved_week,
  single_spaced, stated_under, statement,
}
import ./old_files { earlier_claim }

with Fs, Disk, FileInfo, FileControl = FakeDisk.new()

// The amounts of the statement's reductions, in order.
fn stated_reductions() -> List<Text> {
  statement().lines().filter_map(line => copy try (try line.cut_text(" (-").1).strip_suffix(")"))
}

// The word that's `back` words from the end of the line, where the last is 1.
fn word_from_end(line: Str, back: Size) -> Text {
  words = line.words().list()
  words[words.size - back]
}

// The screen's lines from this one up to the next that's blank.
fn rows_from(screen: Str, first: Size) -> List<Text> {
  rows = screen.lines()[first..].map(line => single_spaced(line))
  copy rows[..rows.find("") else panic("the screen is taller than the page")]
}

test "t writes a statement of the saved claim, and the page names it" {
  var user = User(client_visit())
  expect user.press("7st").contains("The statement is in trip.txt.")
  expect_in_statement([
    "Status: Saved",
    "Balance due to employer: 348.50 USD",
    "Receipt 1, 2027-03-09, Hotel (Company card): total 1,143.00, allowed 600.00",
  ])
  expect stated_reductions().join(" ") == "25.00 100.00 100.00 25.00 38.10 441.96 62.94"
}

test "a statement stays as it was until t is pressed again, which doesn't save the claim" {
  var user = User(client_visit())
  _ = user.press("7st")
  first = statement()
  screen = user.press("3{down.repeat(6)}b7")
  expect has_line(
    screen,
    "enter to field p to policy s save t statement r revert right next q quit",
  )
  expect statement() == first

  claim_text = io.read_text("trip.json")
  expect user.press("t").contains("Draft") and io.read_text("trip.json") == claim_text
  expect_in_statement([
    "Status: Draft",
    "2027-03-09, London: 55.00",
    "Balance due to employer: 368.50 USD",
  ])
  expect stated_reductions().size == 8 and not statement().contains("Saved")
}

test "a claim with a mistake has a statement, which is a draft" {
  var sheet = client_visit()
  sheet.receipts[0].first_night = none
  var user = User(sheet)
  _ = user.press("7st")
  expect_in_statement(["Status: Draft", "Balance due to traveler: 51.50 USD"])
  expect statement().contains("REDUCTIONS\nReceipt 1 has no first night (Must fix)\n")
}

test "a statement has every line whole, whatever the screen has room for" {
  var sheet = client_visit()
  sheet.receipts.append(List.filled(40, sample_on(8, :ground, 81)))
  description = "Zürich{" taxi".repeat(38)} end"
  expect description.char_count() == 200
  sheet.receipts[20].description = description
  var user = User(sheet)
  user.session.resize(each((80, 24), (20, 5)))
  _ = user.press("7t")
  expect_in_statement([
    "Employer repays: 3,694.50 USD",
    "Receipt 21, 2027-03-08, {description} (Own money): total 81.00, allowed 80.00",
    "Receipt 21, {description}: over the limit (-1.00)",
  ])
  expect statement().count("): total ") == 42 and statement().count("(Check)") == 39
  expect stated_reductions().size == 47
}

test "a statement that can't be written is reported, and the claim can still be saved" {
  io.make_folders("trip.txt")
  var user = User(client_visit())
  expect user.press("7t").contains(`Can't write the statement: "trip.txt": it's a folder.`)
  expect user.press("s").contains("The claim is saved.") and saved_sheet() == client_visit()
}

test "a claim that's named like its statement is told so, and isn't replaced" {
  var user = open_window("trip.txt")
  expect user.press("7t").contains("Can't write the statement: trip.txt is a claim")
  _ = user.press("1\rAda\r7t")
  expect claim_files.open("trip.txt").1?.traveler == "Ada"
}

test "t is refused if a link would put the statement where the claim or the policy will be" {
  (link, target, reason) = each(
    ("trip.txt", "trip.json", "a claim"),
    ("trip.json", "trip.txt", "a claim"),
    ("trip.txt", "policy.json", "a company policy"),
    ("policy.json", "trip.txt", "a company policy"),
  )
  file_details.make_symlink(system.any_path(target), system.any_path(link))
  var user = open_window()
  expect user.press("7t").contains("Can't write the statement: trip.txt is {reason}")
  expect Fs.files.is_empty()

  _ = user.press("1\rAda\r")
  expect open_window().app.sheet.traveler == "Ada"
}

test "t doesn't replace a claim or a policy that's cut short" {
  var user = saved_week()
  _ = user.press("6wy")
  damaged = each(
    Text(io.read_text("trip.json").trim().trim_suffix("}")),
    Text(io.read_text("policy.json").first_bytes(200)),
  )
  io.save("trip.txt", damaged)
  expect user.press("7t").contains("Can't write the statement: trip.txt begins with \{")
  expect statement() == damaged
}

test "t replaces an empty file, a note or an earlier statement" {
  var user = User(week_in_london([]))
  _ = user.press("7t")
  io.save("trip.txt", each(statement(), "", "Call the hotel"))
  expect user.press("st").contains("The statement is in trip.txt.")
  expect_in_statement(["Status: Saved"])
}

test "only the review page writes a statement, even of a new claim" {
  var user = User()
  _ = user.press("1t2t3t4t5t6t7\rt{escape}")
  expect Fs.files.is_empty()

  _ = user.press("t")
  expect_in_statement([
    "Status: Draft",
    "The claim has no traveler (Must fix)",
    "The trip has no legs (Must fix)",
  ])
  expect statement().count(" USD") == 8 and statement().count(": 0.00 USD") == 8
  expect Fs.files.keys() == ["trip.txt"]
}

test "a statement says Draft when the screen says Not on disk, or the saved figures are wrong" {
  var user = User(client_visit())
  _ = user.press("7s")
  Fs.denied = ["trip.json"]
  _ = user.press("3bb")
  Fs.denied = []
  expect user.press("7t").contains("Not on disk")
  expect_in_statement(["Status: Draft"])

  io.save("trip.json", earlier_claim)
  user = open_window()
  _ = user.press("7t")
  expect_in_statement(["Status: Draft", "Employer repays: 380.00 USD"])
}

test "a statement has the status, the figures and the lines that the screen has" (
  trip: Trip,
  is_saving: Bool,
) {
  var user = User(trip.sheet())
  user.session.resize((200, 150))
  screen = user.press(if is_saving { "7st" } else { "7t" })
  expect_in_statement(["Status: {word_from_end(screen.lines()[0], 1)}"])

  repaid =
    stated_under("THE EMPLOYER REPAYS").map(line => line.replace(":", "").replace(" USD", ""))
  owed = stated_under("THE TRAVELER OWES").map(line => line.replace(":", "").replace(" USD", ""))
  expect has_line(screen, "{repaid[0]} {owed[0]}") and has_line(screen, "{repaid[1]} {owed[1]}")
  expect has_line(screen, "{repaid[2]} Card spending is never repaid.")

  totals = stated_under("TOTALS")
  expect has_line(screen, totals.map(line => line.cut(':').0).join(" "))
  expect has_line(screen, totals.map(line => "{word_from_end(line, 2)} USD").join(" "))

  items = stated_under("MISTAKES, WARNINGS AND REDUCTIONS")
  shown = rows_from(screen, 7).filter(row => row != "Nothing has been taken off this claim.")
  expect items.join("\n").replace("(", "").replace(")", "")
    == shown.join("\n").replace("(", "").replace(")", "")

  for (page, heading) in [("3", "DAILY ALLOWANCES"), ("5", "MILEAGE")] {
    expect stated_under(heading).map(line => word_from_end(line, 1))
      == rows_from(user.press(page), 3).map(row => word_from_end(row, 1))
  }

  expect stated_under("RECEIPTS").map(line => "{word_from_end(line, 3)} {word_from_end(line, 1)}")
    == rows_from(user.press("4"), 3).map(row => "{word_from_end(row, 3)}, {word_from_end(row, 2)}")
}
