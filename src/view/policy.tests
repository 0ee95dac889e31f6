// Editing, writing and loading the policy.
import system { FakeDisk }
import ../app { App }
import ../policies { Policy }
import ../policy_files
import ../samples { london_trip }
import ../sheets { Sheet }
import ./helpers { User, clear, down }

with Fs, Disk, FileInfo, FileControl = FakeDisk.new()

test "a change to the policy changes the totals" {
  var user = User(london_trip())
  expect user.press("6{down}{down}\r{clear}50\r").contains("356.83 USD")
}

test "after the policy's currency changes, each receipt's rate has to be entered again" {
  var user = User(london_trip())
  expect user.press("6\r{clear}EUR\r7").contains("Receipt 1 isn't converted to EUR")
  expect user.press("\r\r").contains("Enter what 1 GBP is worth in EUR")
  expect not user.press("1.17\r\r0.9\r\r0.9\r").contains("Must fix")
}

test "the company's policy reaches new claims, and old ones only when it's loaded" {
  var user = User(london_trip())
  expect user.press("6ly").contains("no company policy yet")
  expect user.press("{down}\r{clear}70\rwy").contains("New claims will start")
  _ = user.press("\r{clear}80\r")
  expect App.start("new.json", "policy.json").sheet.policy.daily_rate == 70

  reopened = App.start("trip.json", "policy.json")
  expect reopened.sheet.policy.daily_rate == 80
  expect reopened.notice is some(notice) and notice.text.contains("differs from the company's")

  _ = user.press("ly")
  expect user.app.sheet.policy.daily_rate == 70
}

test "loading a policy in other units says that the advance and the drives weren't converted" {
  policy_files.save("policy.json", Policy {
    ..policies.example(),
    currency: "JPY",
    distance_unit: :km,
  })

  var user = User(london_trip())
  _ = user.press("6ly")
  expect user.app.notice?.text
    == "The advance of 200.00 USD now counts as 200.00 JPY. Each drive's distance in mi now counts as km. "
      + "Nothing was converted, so check what you entered."
}

test "however the policy changes, the traveler is told just which numbers changed their meaning" {
  var sheet = london_trip(), policy = policies.example()
  if each(false, true) { sheet.advance = 0 }
  if each(false, true) { sheet.drives = [] }
  policy.currency = each("USD", "EUR")
  policy.distance_unit = each(policies.DistanceUnit.all)
  (is_new_currency, is_new_unit) = (policy.currency != "USD", policy.distance_unit != :mi)
  policy_files.save("policy.json", policy)
  is_disk_full = each(false, true)
  if is_disk_full { Fs.free_bytes = 0 }

  var user = User(sheet)
  unit_keys = if is_new_unit { "{down.repeat(12)} " } else { "" }
  _ = user.press(each("6ly", "6\r{clear}{policy.currency}{unit_keys}\r"))
  expect user.app.sheet == Sheet { ..sheet, policy }

  told = user.app.notice?.text else ""
  expect told.contains("The advance") == (is_new_currency and sheet.advance > 0)
  expect told.contains("Each drive") == (is_new_unit and not sheet.drives.is_empty())
  expect told.contains("aren't on disk") == is_disk_full
}

test "a file that isn't a policy is neither used nor replaced" {
  var user = User()
  Fs.files["policy.json"] = copy "shopping list".bytes
  expect user.press("6wy").contains("Can't write") and Fs.files["policy.json"] == "shopping list"
  expect App.start("trip.json", "policy.json") fails app.CannotStart { .. }
}
