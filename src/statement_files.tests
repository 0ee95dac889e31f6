import file_details
import sim
import system { FakeDisk }
import tasks
import ./policies
import ./samples { client_visit }
import ./sheets { Sheet }

with Fs, Disk, FileInfo, FileControl = FakeDisk.new()

fn expect_name(claim_name: Setting, expected: Path) {
  expect save(claim_name, "policy.json", "Figures").display() == expected.display()
  expect io.read_text(expected) == "Figures"
}

test "a statement has its claim's name, with .txt for its ending" {
  io.make_folders("claims")
  io.make_folders("claims.2027")
  expect_name("trip.json", "trip.txt")
  expect_name("claims/rome.2027.json", "claims/rome.2027.txt")
  expect_name("trip", "trip.txt")
  expect_name("claims.2027/rome", "claims.2027/rome.txt")
  expect_name(".trip", ".trip.txt")
  expect save("gone/..", "policy.json", "Figures") fails Refused.no_name
}

test "a statement replaces what's there" {
  io.save(
    "trip.txt",
    each("", "A longer statement than the new one", " \n", "[\{}]", "Call \{the hotel}"),
  )
  expect_name("trip.json", "trip.txt")
}

test "a statement doesn't replace any file that begins with a brace" {
  text = each("\{}", `{"name": "Ada"}`)
  io.save("trip.txt", text)
  expect save("trip.json", "policy.json", "Figures") fails Refused.may_be_damaged("trip.txt")
  expect io.read_text("trip.txt") == text
}

test "a statement doesn't take the name of the claim or the policy, even before they're written" {
  expect save("trip.txt", "policy.json", "Figures") fails Refused.is_claim("trip.txt")
  expect save("trip.json", "./trip.txt", "Figures") fails Refused.is_policy("trip.txt")
  expect not io.exists("trip.txt")
}

test "a statement never replaces a claim, whether that's the open one or another" {
  var file = claim_files.open("trip.txt").0
  if each(false, true) { file.save(client_visit()) } else { file.keep_draft(client_visit()) }
  if each(false, true) { file_details.make_symlink("trip.txt", "trip.json") }
  expect save("trip.txt", "policy.json", "Figures") fails Refused.is_claim("trip.txt")
  expect save("trip.json", "policy.json", "Figures") fails Refused.is_claim("trip.txt")
  expect claim_files.open("trip.txt").1 == client_visit()
}

test "a statement never replaces a policy" {
  policy_files.save("trip.txt", policies.example())
  expect save("trip.json", "policy.json", "Figures") fails Refused.is_policy("trip.txt")
  expect policy_files.load("trip.txt") == policies.example()
}

test "a statement never replaces a claim or a policy, wherever it was cut short" {
  var file = claim_files.open("other.json").0
  file.keep_draft(Sheet { traveler: "Zoë" })
  policy_files.save("policy.json", policies.example())
  whole = each(io.read("other.json"), io.read("policy.json"))
  space = each("", " \t\r\n", "\u{a0}\u{3000}", "\u{feff}")
  for size in 1..=whole.size {
    damaged = concat([space, whole[..size]])
    Fs.files["trip.txt"] = damaged
    expect save("trip.json", "policy.json", "Figures") fails Refused(_)
    expect Fs.files["trip.txt"] == damaged
  }
}

table Place       | path: Str {
  statement       | "trip.txt"
  open_claim      | "trip.json"
  policy          | "other/policy.json"
  spare           | "spare"
  other_statement | "other/trip.txt"
  other_claim     | "other/trip.json"
}

// How a link's target is written. `again` is a link to the working folder.
type Route = relative | absolute | up_and_down | through_link

fn make_link(from: Place, to: Place, route: Route) {
  up = if from.path.has('/') { "../" } else { "" }
  target = match route {
    :relative => "{up}{to.path}"
    :absolute => "/here/{to.path}"
    :up_and_down => "{up}other/../{to.path}"
    :through_link => "{up}again/{to.path}"
  }

  file_details.make_symlink(system.any_path(target), system.any_path(from.path))
}

test "whatever the links, a statement is refused just if it would be the claim or the policy" (
  links: List<(Place, Place, Route)>,
) {
  io.make_folders("other")
  file_details.make_symlink("/here", "again")

  // This says where each name leads in the end. A name is only linked once, and never in a circle.
  var ends = Map.of(Place.all, place => (place, place))
  for (from, to, route) in links {
    end = copy ends[to]
    if ends[from] != from or end == from { continue }
    make_link(from, to, route)
    for place in Place.all {
      if ends[place] == from { ends[place] = end }
    }
  }

  if ends[:statement] == ends[:open_claim] {
    expect save("trip.json", "other/policy.json", "Figures") fails Refused.is_claim("trip.txt")
  } else if ends[:statement] == ends[:policy] {
    expect save("trip.json", "other/policy.json", "Figures") fails Refused.is_policy("trip.txt")
  } else {
    _ = save("trip.json", "other/policy.json", "Figures")
    expect io.read_text("trip.txt") == "Figures"
  }

  expect claim_files.open("trip.json").1 is none and policy_files.load("other/policy.json") is none
}

test "a claim or a policy whose link leads nowhere doesn't stop a statement" {
  link = each("trip.json", "policy.json")
  file_details.make_symlink(system.any_path(each(link, "gone/file.json")), system.any_path(link))
  expect_name("trip.json", "trip.txt")
}

test "whatever fails, the statement is the old one or the new, and one that was written stays" {
  io.save("trip.txt", "Old")
  var was_written = false
  simulate(() => {
    _ = save("trip.json", "policy.json", "New") catch _ { return }
    was_written = true
  })

  Disk.restart(Sim.below(9))
  found = io.read_text("trip.txt")
  expect found == "New" or (found == "Old" and not was_written)
}

test "of two windows that write a statement at once, one's is left whole" {
  texts: List<Text> = ["The first window's", "The second's"]
  simulate(only: [], () => _ = tasks.map(texts, text => save("trip.json", "policy.json", text)))
  expect texts.has(io.read_text("trip.txt"))
}
