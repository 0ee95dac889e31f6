// Types into the built program, PROGRAM, on a terminal of its own, and checks what it draws.
//
// It covers real files and the largest claim. The tests in src/view/ cover the screens.
import exec
import file_details
import io
import net
import settings
import tasks
import extra/tui

// Plays the program's output on `screen`, which is a terminal emulator, until that shows `text`.
fn wait_for(terminal: net.Conn, edit screen: tui.Pane, text: Str) {
  while not screen.frame(0).text().contains(text) {
    output = tasks.limit_waits(60s, () => terminal.next()) catch _ { none }
    _ = screen.push(output else panic("it didn't show {text}, but {screen.frame(0).text()}"))
  }
}

fn do_nothing() fails io.Error {}

// Opens the claim, types each step's keys and waits for its text, and then quits.
fn play(
  steps: [(Str, Str)],
  claim_name: Str = "trip.json",
  once_open: fn() fails io.Error = do_nothing,
) {
  program = settings.program("PROGRAM") else panic("PROGRAM isn't set")
  options = exec.Start {
    input: :terminal,
    output: :terminal,
    rows: 24,
    columns: 80,
    input_permit: exec.any_input(),
  }

  :started(child) =
    exec.start("{program} {exec.any_argument(claim_name)}", options) else panic("it didn't start")
  terminal = Exec.stream(child, :input) else panic("it has no terminal")
  var screen = tui.Pane.new(80, 24, 0)
  wait_for(terminal, edit screen, "Traveler")
  once_open()
  for (keys, text) in steps {
    terminal.add(keys.bytes)
    wait_for(terminal, edit screen, text)
  }

  terminal.add("q".bytes)

  // Read to the end, since it can't end while the terminal's buffer is full.
  while tasks.limit_waits(60s, () => terminal.next()) is not none {}
  if not exec.wait_for_end(child) is :exited(0) { panic("it didn't end cleanly") }
}

// A trip that lasts the whole calendar, with 5,000 receipts that are as large as they can be.
fn largest_claim() -> Text {
  receipt = `{"date":"2027-03-01","description":"Jet","category":"fare","payer":"traveler",`
    + `"amount":9999999999.99,"personal":0.99,"currency":"USD","rate":1,"rate_into":"USD"}`
  leg = `{"from":"Chicago","departs":{"date":"0000-01-01","hour":0,"minute":0},`
    + `"to":"Chicago","arrives":{"date":"9999-12-31","hour":0,"minute":0}}`
  receipts = List.filled(5000, receipt).join(",")
  `{"draft":{"traveler":"Ada","legs":[` + leg + `],"receipts":[` + receipts + `]}}`
}

// The first 28 days of each month of a century.
fn many_dates() -> Text {
  var dates = List<Text>()
  for year in 2000..2100 {
    for month in 1..=12 {
      for day in 1..=28 {
        dates.push("\"{year}-{month.zero_pad(2)}-{day.zero_pad(2)}\"")
      }
    }
  }

  dates.join(",")
}

fn expect_in(path: Path, text: Str) {
  if not io.read_text(path).contains(text) { panic("{path} doesn't have {text}") }
}

// Only the built program is held to the limits in package.stet.
fn write_statements() {
  play([("7t", "The statement is in trip.txt.")])
  expect_in("trip.txt", "Status: Saved")

  io.make_folders("claims")
  play([("7t", "is in claims/rome.2027.txt.")], "claims/rome.2027.json")
  expect_in("claims/rome.2027.txt", "Status: Draft")

  io.with_temp_folder(elsewhere => {
    play([("7t", "The statement is in")], "{elsewhere.display()}/trip")
    expect_in("{elsewhere}/trip.txt", "Status: Draft")
  })

  io.make_folders("folder.txt")
  play([("7t", "it's a folder")], "folder.json")

  file_details.make_symlink("linked.json", "linked.txt")
  play([("7t", "linked.txt is a claim"), ("1\rAda\r", "Ada")], "linked.json")
  expect_in("linked.json", `"traveler": "Ada"`)

  // Reading this would wait forever.
  io.copy_file("trip.json", "pipe.json")
  play([("7t", "The claim's file can't be read")], "pipe.json", () => {
    io.remove("pipe.json")
    file_details.make_pipe("pipe.json", 0o600)
  })

  expect_in("pipe.txt", "Status: Draft")
}

// These are the keys and the figures of README.md's first claim.
fn play_readme_example() {
  play([
    ("\rAda\tTrade fair\t200\r", "200.00 USD"),
    ("2aChicago\t2027-03-03\t17:30\tLondon\t2027-03-04\t07:20\t+6\r", "7h 50m"),
    ("a\t\x152027-03-09\t10:00\tChicago\t2027-03-09\t12:30\t-6\r", "650.00 USD"),
    ("3\x1b[Bl", "620.00 USD"),
    ("4a\tTaxi\t   \t\t\t \t95\r", "500.00 USD"),
    ("7st", "The statement is in trip.txt."),
  ])
  expect_in("trip.txt", "Status: Saved")
  expect_in("trip.txt", "Employer repays: 700.00 USD\nTraveler owes: 200.00 USD\n")
  io.remove("trip.json")
  io.remove("trip.txt")
}

fn main() {
  play_readme_example()
  play([
    ("\rAda\t\t20\r", "20.00 USD"),
    ("2aChicago\t2027-03-01\t7:00\tNew York\t\t10:00\t+1\r", "2h"),
    ("a\t\t18:00\tChicago\t\t19:30\t-1\r", "67.50 USD"),
    ("3l", "40.50 USD"),
    ("6wy", "New claims will start"),
    ("7s", "The claim is saved."),
  ])
  play([("", "Saved"), ("7", "lunch was provided")])
  if not io.exists("travel-policy.json") { panic("the company's policy wasn't written") }
  write_statements()

  // That's 3,652,424 days at 9,999,999,999.99, and 5,000 receipts at 9,999,999,999.00.
  io.save("trip.json", largest_claim())
  play([
    ("6\x1b[B\r\x159999999999.99\r7", "36,524,239,999,963,475.76"),
    ("s", "The claim is saved."),
    ("t", "The statement is in"),
  ])
  expect_in("trip.txt", "Employer repays: 36,574,239,999,958,475.76 USD")
  if not io.read_text("trip.json").contains(`"employer_repays": 36574239999958475.76`) {
    panic("the largest claim has the wrong total")
  }

  // Each receipt is now for the most nights. The trip's first and last midnights don't count.
  io.save("trip.json", largest_claim().replace(`"fare"`, `"lodging","nights":99999`))
  play([("7", "499,995,000 nights on a trip of 3,652,423")])

  // Each of the stays now has 33,600 personal nights, and 66,399 that are allowed at 200.00.
  stays = `"lodging","nights":99999,"first_night":"2000-01-01"`
  marks = `"personal_marks":[` + many_dates() + `],"legs"`
  io.save("trip.json", largest_claim().replace(`"fare"`, stays).replace(`"legs"`, marks))
  play([("7", "66,399,000,000.00"), ("s", "The claim is saved."), ("t", "The statement is in")])
  expect_in("trip.txt", "Receipt 5000, Jet: 33,600 personal nights of 99,999")
}
