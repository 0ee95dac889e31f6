import file_details
import sim
import system { FakeDisk }
import tasks
import ./policies
import ./samples { client_visit }

with Fs, Disk, FileInfo, FileControl = FakeDisk.new()

fn expect_name(claim_name: Setting, expected: Path) {
  expect save(claim_name, "policy.json", "Figures").display() == expected.display()
  expect io.read_text(expected) == "Figures"
}

test "a statement has its claim's name, with .txt for its ending" {
  io.make_folders("claims")
  io.make_folders("claims.2027")
  expect_name("trip.json", "trip.txt")
  expect_name("claims/rome.2027.json", "claims/rome.2027.txt")
  expect_name("trip", "trip.txt")
  expect_name("claims.2027/rome", "claims.2027/rome.txt")
  expect_name(".trip", ".trip.txt")
  expect save("gone/..", "policy.json", "Figures") fails Refused.no_name
}

test "a statement replaces what's there" {
  io.save("trip.txt", each("", "A longer statement than the new one", "\{}", `{"name": "Ada"}`))
  expect_name("trip.json", "trip.txt")
}

test "a statement doesn't take the name of the claim or the policy, even before they're written" {
  expect save("trip.txt", "policy.json", "Figures") fails Refused.is_claim("trip.txt")
  expect save("trip.json", "./trip.txt", "Figures") fails Refused.is_policy("trip.txt")
  expect not io.exists("trip.txt")
}

test "a statement never replaces a claim, whether that's the open one or another" {
  var file = claim_files.open("trip.txt").0
  if each(false, true) { file.save(client_visit()) } else { file.keep_draft(client_visit()) }
  if each(false, true) { file_details.make_symlink("trip.txt", "trip.json") }
  expect save("trip.txt", "policy.json", "Figures") fails Refused.is_claim("trip.txt")
  expect save("trip.json", "policy.json", "Figures") fails Refused.is_claim("trip.txt")
  expect claim_files.open("trip.txt").1 == client_visit()
}

test "a statement never replaces a policy" {
  policy_files.save("trip.txt", policies.example())
  expect save("trip.json", "policy.json", "Figures") fails Refused.is_policy("trip.txt")
  expect policy_files.load("trip.txt") == policies.example()
}

test "whatever fails, the statement is the old one or the new, and one that was written stays" {
  io.save("trip.txt", "Old")
  var was_written = false
  simulate(() => {
    _ = save("trip.json", "policy.json", "New") catch _ { return }
    was_written = true
  })

  Disk.restart(Sim.below(9))
  found = io.read_text("trip.txt")
  expect found == "New" or (found == "Old" and not was_written)
}

test "of two windows that write a statement at once, one's is left whole" {
  texts: List<Text> = ["The first window's", "The second's"]
  simulate(only: [], () => _ = tasks.map(texts, text => save("trip.json", "policy.json", text)))
  expect texts.has(io.read_text("trip.txt"))
}
