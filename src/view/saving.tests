// Saving a claim, and going back to the last save.
import io
import system { FakeDisk }
import ../app { App }
import ../claim_files
import ../samples { london_trip }
import ../sheets { Sheet }
import ./helpers { User, down, open_window, saved_sheet }

with Fs, Disk, FileInfo, FileControl = FakeDisk.new()

test "a claim is only saved from the review page" {
  var user = User(london_trip())
  expect user.press("1s2s3s4s5s6s").contains("Draft") and saved_sheet() is none
  expect user.press("7s").contains("The claim is saved.") and saved_sheet() == london_trip()
  expect not user.press(down).contains("The claim is saved.")
}

test "a mistake stops a save until it's corrected" {
  var user = User(Sheet { ..london_trip(), traveler: "" })
  expect user.press("7{down}s").contains("isn't saved") and saved_sheet() is none
  expect user.press("\rAda Quill\rs").contains("Saved") and saved_sheet() == london_trip()
}

test "changes since a save can be dropped" {
  var user = User(london_trip())
  expect user.press("7s3b").contains("Draft") and saved_sheet() == london_trip()
  expect user.press("7ry").contains("Saved") and claim_files.open("trip.json").1 == london_trip()
}

test "marking a meal and taking that back leaves a claim saved" {
  var user = User(london_trip())
  expect user.press("7s3bb").contains("Saved")
}

test "a claim whose saved figures are wrong isn't shown as saved" {
  var user = User(london_trip())
  _ = user.press("7s")
  expect App.start("trip.json", "policy.json").status() == :saved

  // Three figures, a part of one, and the sheet's distance.
  number = each("406.83", "257.20", "149.63", "26.83", "37.0")
  edited = io.read_text("trip.json").replace(": {number}", ": 1")
  io.save("trip.json", edited)
  user = open_window()
  screen = user.press("")
  expect screen.contains("Draft") and screen.contains("Save it again")
  expect not user.press("7").contains("revert") and io.read_text("trip.json") == edited
  expect user.press("s").contains("Saved")
    and App.start("trip.json", "policy.json").status() == :saved
}

test "wrong saved figures are reported even if there's a later draft" {
  var user = User(london_trip())
  _ = user.press("7s3b")
  io.save("trip.json", io.read_text("trip.json").replace(": 406.83", ": 9999"))
  expect App.start("trip.json", "policy.json").notice is some(notice)
    and notice.text.contains("Save it again")
}

test "a full disk is never shown as a save" {
  var user = User(london_trip())
  Fs.free_bytes = 0
  screen = user.press("3b7s")
  expect screen.contains("isn't saved") and screen.contains("Not on disk")
  Fs.free_bytes = 1_000_000
  expect user.press("s").contains("Saved")
}
