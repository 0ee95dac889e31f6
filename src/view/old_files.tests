// Claims that earlier versions of the program wrote.
import io
import system { FakeDisk }
import ../samples { hotel_bill, week_in_london, weekend }
import ./helpers { down, open_window, saved_claim }

with Fs, Disk, FileInfo, FileControl = FakeDisk.new()

// The example policy, as it was written in both of these claims.
const earlier_policy = `{"currency": "USD", "daily_rate": 60.00, "city_rates": [`
  + `{"city": "London", "rate": 100.00}, {"city": "New York", "rate": 90.00}],`
  + `"partial_day_percent": 75, "short_day_hours": 6, "short_day_percent": 25,`
  + `"meal_percents": {"breakfast": 20, "lunch": 30, "dinner": 50},`
  + `"limits": {"lodging": 200.00, "ground": 80.00}, "distance_unit": "mi",`
  + `"mileage_rate": 0.725}`

// As it was saved when a day's rate went by the clock at home, apart from its layout.
pub const earlier_claim = `{"saved": {"employer_repays": 340.00, "traveler_owes": 0.00,`
  + `"due_to_traveler": 340.00, "totals": {"allowances": 340.00, "mileage": 0.00,`
  + `"own_receipts_allowed": 0.00, "advance": 0.00, "card_receipts_disallowed": 0.00},`
  + `"sheet": {"traveler": "Ada", "purpose": "", "advance": 0.00, "legs": [`
  + `{"from": "Chicago", "departs": {"date": "2027-03-01", "hour": 17, "minute": 30},`
  + `"to": "London", "arrives": {"date": "2027-03-02", "hour": 7, "minute": 20},`
  + `"clock_change": 360},`
  + `{"from": "London", "departs": {"date": "2027-03-04", "hour": 5, "minute": 0},`
  + `"to": "Paris", "arrives": {"date": "2027-03-04", "hour": 7, "minute": 20},`
  + `"clock_change": 60},`
  + `{"from": "Paris", "departs": {"date": "2027-03-05", "hour": 10, "minute": 0},`
  + `"to": "Chicago", "arrives": {"date": "2027-03-05", "hour": 12, "minute": 30},`
  + `"clock_change": -420}], "meals": {}, "receipts": [], "drives": [],`
  + `"policy": `
  + earlier_policy
  + `}}}`

// As it was saved before there were personal days, apart from its layout.
const claim_without_marks = `{"saved": {"employer_repays": 1650.00, "traveler_owes": 0.00,`
  + `"due_to_traveler": 1650.00, "totals": {"allowances": 650.00, "mileage": 0.00,`
  + `"own_receipts_allowed": 1000.00, "advance": 0.00, "card_receipts_disallowed": 0.00},`
  + `"sheet": {"traveler": "Ada", "purpose": "", "advance": 0.00, "legs": [`
  + `{"from": "Chicago", "departs": {"date": "2027-03-03", "hour": 17, "minute": 30},`
  + `"to": "London", "arrives": {"date": "2027-03-04", "hour": 7, "minute": 20},`
  + `"clock_change": 360},`
  + `{"from": "London", "departs": {"date": "2027-03-09", "hour": 10, "minute": 0},`
  + `"to": "Chicago", "arrives": {"date": "2027-03-09", "hour": 12, "minute": 30},`
  + `"clock_change": -360}], "meals": {}, "receipts": [`
  + `{"date": "2027-03-09", "description": "Hotel", "category": "lodging", "nights": 5,`
  + `"payer": "traveler", "amount": 900.000, "personal": 30.000, "currency": "GBP",`
  + `"rate": 1.27000000, "rate_into": "USD"}], "drives": [],`
  + `"policy": `
  + earlier_policy
  + `}}}`

test "a claim that was saved under earlier rules keeps its figures until it's saved again" {
  io.save("trip.json", earlier_claim)
  var user = open_window()
  screen = user.press("")
  expect ["Draft", "380.00 USD", "The saved figures don't match"].all(text => screen.contains(text))
  expect io.read_text("trip.json") == earlier_claim

  expect user.press("3bb").contains("Draft")
  expect saved_claim()?.employer_repays == 340
  expect user.press("7s").contains("Saved")
  expect saved_claim()?.employer_repays == 380
}

test "a claim from before personal days opens as saved, and marks on it are a draft until a save" {
  io.save("trip.json", claim_without_marks)
  var user = open_window()
  screen = user.press("")
  expect screen.contains("Saved") and screen.contains("1,650.00 USD")
  expect user.app.sheet == week_in_london([], [hotel_bill(none)])
  expect user.app.findings.is_empty() and user.app.notice?.is_error != true

  _ = user.press("3{down.repeat(3)}p{down}p7\r2027-03-04\rq")
  expect user.session.has_quit()
  user = open_window()
  reopened = user.press("")
  expect reopened.contains("Draft") and reopened.contains("1,050.00 USD")
  expect user.app.sheet == week_in_london(weekend, [hotel_bill(4)])
  expect saved_claim()?.employer_repays == 1650
  expect user.press("7s").contains("Saved")
  expect saved_claim()?.employer_repays == 1050
}
