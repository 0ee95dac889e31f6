# tripclaim

A travel expense form for the terminal. It works out each day's meal allowance from a trip's legs, converts foreign receipts, and separates what the employer repays from what the traveler owes.

    stet build
    tmp/main trip.json
    tmp/main trip.json --policy our-policy.json

That opens the claim in trip.json, or starts one. A new claim takes a copy of the company's policy from travel-policy.json in the working folder, or from the file that `--policy` names. If there's none yet, it gets an example. The screen is laid out for 80 by 24 or larger. If the selected line of a table doesn't fit, it's repeated below.

## Using it
`1` to `7`, or Left and Right, turn the page. Up and Down select a line, Enter edits it, and `q` quits. In a form, Tab moves to the next field, Space chooses, Enter accepts and Esc cancels.

| Page | What's on it | Its keys |
|-|-|-|
| 1 Trip | The traveler, the purpose and any cash advance | |
| 2 Legs | Each leg's cities and local times | `a` adds, `x` removes, `u` moves up |
| 3 Days | Each day's allowance | `b`, `l` and `d` mark a meal as provided, `p` marks the day as personal |
| 4 Receipts | Each one's date, who paid, the exchange rate and any personal part | `a` adds, `x` removes |
| 5 Mileage | Drives in the traveler's own car | `a` adds, `x` removes |
| 6 Policy | Rates, reductions and limits | `a` adds a city, `x` removes one, `w` makes this the company's policy, `l` loads the company's |
| 7 Review | Mistakes, warnings and the reason for each reduction | Enter jumps to the field behind a line, `p` to the policy's rule, `s` saves, `t` writes a statement, `r` goes back to the last save |

The employer repays the allowances, the mileage and the allowed part of what the traveler paid. The traveler owes the advance and the disallowed part of what went on the company card.

A day earns the rate of the destination of the last leg, in the order entered, whose departure date is that day or earlier, not counting the way home. A leg sets no rate before the date on which its own time away began, even if it bears an earlier one across the date line. The way home is every leg after the last stop of 4 hours or more away from home. If there was no stop that long, it's just the leg that arrives home. Each time away from home is judged by itself, and one that doesn't come home has no way home.

The times can't tell a short visit from a connection. So a visit of under 4 hours on the way home doesn't earn its city's rate, and a wait of 4 hours or more between planes does.

A personal day is one that you took for yourself, and the Days page says Personal on its line. It earns no allowance, a taxi or parking receipt that's dated on it isn't allowed, and a drive on it earns nothing. A fare or other business receipt on it is allowed, with a warning. On the company card, you owe whatever personal days take off.

If the trip has a personal day, each lodging receipt needs its first night, since a bill may be dated at checkout or paid ahead. The personal part comes off the bill first, then the share of the nights that begin on a personal day, and then what's over the limit for the other nights.

A card payment that you enter again as your own would be repaid. So a receipt gets a warning if an earlier one has the same date and the same amount, as printed or as converted, and lodging gets one if it shares a night with an earlier stay. A stay with no first night shares none. Neither warning changes a figure or stops a save.

The form can't know what a longer stay added to a fare. Enter that as the fare's personal part.

Each accepted change is kept in the file as a `draft`, so you can quit at any time. The file's `saved` claim, which has the totals, changes only when you press `s`.

For an approver, `t` on the review page writes a statement in plain text beside the claim, so trip.json gives trip.txt. It says Saved or Draft, and has the figures, each day, receipt and drive, and all of the page's mistakes, warnings and reductions. It doesn't save the claim or follow later changes, so press `t` again after a correction or a save. It only says Saved if this very claim is saved in the file when you press `t`. If the screen said Saved but the file has changed, is missing or can't be read, the page says so, and the screen and the statement say Draft until a save succeeds.

A statement replaces what's there without asking, with two exceptions. It's refused if it would land where the open claim or the company's policy is or would be written, even through links, so a claim that's itself named trip.txt has to be renamed first. And it never replaces a file whose first character, after any white space, is `{`. That's the only way that it can tell a damaged claim or policy, so one that has lost its opening brace is replaced, and any other file that begins with one is kept.

## What's proved
The proofs start from what's been entered, and end at the figures and at the text that's made for a file. Putting that text in the file is only tested.

They rely on four helpers that are only tested: whether two spellings are the same city, turning a date and a time into minutes, how an amount is written, and which characters are control characters.

"The saved claim" below is the one that this window last opened or saved. If something else has since changed or deleted the file, the screen can say Saved until `t` or `s` is pressed.

**Days**
- Each date that's spent away earns exactly one allowance, which is nothing if the date is marked personal, and no other date earns any. Its time away is the number of its minutes, on the clock at home, between leaving and coming back or the last arrival. That holds for any legs, even ones that overlap, and finding the dates never panics.
- A day's rate is the policy's for the destination of the last leg whose departure date is that day or earlier, not counting the way home or any time away that began on a later date. If that city has none, it's the standard rate.
- On a trip that ends at home, each day earns the same whichever clock changes are entered.
- A day is full, partial or short by its time away. Unless it's personal, it earns that share of the rate to the nearest cent. A provided meal takes off its share of the full rate, or all that's left. A meal that wasn't provided takes nothing.

**Receipts, mileage and totals**
- A receipt's converted total is its amount times its rate, to the nearest cent, and its allowed and disallowed parts add up to that exactly. What's left after its personal part and personal days is allowed up to its category's limit, which for lodging is for each night that isn't personal. Nothing is allowed on a personal receipt or the traveler's own meal.
- A drive earns its distance times the mileage rate, to the nearest cent, or nothing on a personal day.
- The employer repays exactly the days' allowances, what the drives earn and the allowed parts of the traveler's own receipts. The traveler owes exactly the advance and the card's disallowed parts, and the balance is the difference.
- Adding a receipt on the company card never changes what the employer repays, and never leaves the traveler better off.
- The days, totals, reductions, mistakes and warnings that the pages draw from are always those of the claim as it now stands.

**Personal days**
- A date is a personal day exactly when it's marked and some of it was spent away.
- After a receipt's personal part, personal days take all the rest of a taxi or parking receipt that's dated on one, and the personal nights' share of the rest of a lodging receipt, to the nearest cent. They take nothing from any other receipt, or from lodging with no first night.
- Marking more days never raises what the employer repays, or lowers what the traveler owes.
- On a claim that can be saved, a personal day has no allowance, mileage, taxi or parking allowed, whoever paid. If there's such a day, each lodging receipt has a first night, and no more of it is allowed than the business nights' share, to the nearest cent. Receipts and drives go by their dates as entered, with no clock change.

**The review page**
- Whatever takes something off has one line, with that amount, and the lines add up to all that was taken off. The only causes are a personal day, a partial or short day, a provided meal, a receipt's personal part, and spending that's over a limit or never allowed.
- A reduction's explanation points to the field behind it, on its own leg, day, receipt or drive, and to the policy's rule if it has one. Its wording, and that Enter and `p` open those fields, are only tested.
- A mistake is listed exactly when there's no traveler, there are no legs, the legs' times are out of order, a receipt's rate leads to a currency other than the policy's, or the trip has a personal day and a lodging receipt has no first night. Which mistake is named is only tested.
- A provided meal is either on a day of the trip, or has a line that leads to that day's meals.
- A mistake or a warning points to each of these, and to no other personal mark, or receipt's date, amount or first night. A first night has one line for each reason that applies. That the others get only one line, and which earlier receipt a warning names, are only tested.
  - A personal mark on a date outside the trip.
  - The date of a fare or other business receipt on a personal day.
  - A receipt's amount, if an earlier one has its date and either its amount and currency or its converted total.
  - A stay's first night, if it's blank and the trip has a personal day.
  - A stay's first night, if the claim has legs and the stay has a night outside the trip.
  - A stay's first night, if an earlier stay has any of its nights.
- A claim with legs gets one line about too many nights exactly when its lodging receipts add up to more nights than the trip has midnights away. That line is a warning, and points to the nights of the first receipt that goes over. The numbers in its wording, and the other warnings, are only tested.

**The statement**
- Only the review page can write a statement. It's of the claim as it now stands, whatever its mistakes, and writing it neither saves nor changes the claim.
- Its status line says Saved exactly when the claim and its figures match the saved claim, no change is waiting to be written, the file has just been read and still has that saved claim, and it isn't marked as having been found without it. Otherwise it says Draft. The status that the screen draws from then agrees with it. That only a save clears the mark is only tested.
- No line break or other control character in what was entered reaches the text.
- Its five figures, what the employer repays, what the traveler owes and the balance are those that the pages draw from, each under its own name, with the currency and to whom the balance is due. Each day, receipt and drive has a line, in order, that ends with its allowance, its converted total and allowed part, or what it earns.
- The rest of each line, the list of mistakes, warnings and reductions, and that the screen draws the same, are only tested.

**Editing and saving**
- Reading a form into the claim changes only that form's part. That it puts the typed values there, that Enter keeps the result, and removing an item, are only tested.
- Only the review page can save. A save with a mistake is refused and writes nothing, and any other is attempted. After one that fails, the claim only stays Saved if the file still has it.
- A save writes the claim as it stands, with the figures that it comes to. A draft is written beside the saved claim, which it leaves as it was. The text that's made for either reads back the same.
- A claim that opens shows an error exactly when its saved figures aren't what its saved entries come to.
- Nothing writes to a file but a save, a draft, a statement and the writing of the company's policy. A statement only writes to the one path that's worked out from the claim's. That this is the right name, and that it never takes the place of a claim or a policy, are only tested.

The proofs assume that adding up the amounts and the nights doesn't overflow. A test runs the longest trip at the highest rate, with 5,000 of the largest receipts, again with the most nights on each, and again with 33,600 personal days.

## What's only tested
Besides what's named above: reading typed text, the keys and all that's drawn, that every change is kept as a draft, the company's policy file, reading a claim's file, what reaches the disk, and that another window's changes aren't overwritten. The tests include drawn trips across time zones against a diary, drawn personal days against sums by hand, every line of the review page on drawn claims, their statements against the screen, a failing disk, a power cut, a kill and two windows on one claim.

The limits on amounts, rates and dates are checked at run time, as a form or a file is read.

## The code
| In src/ | What they have |
|-|-|
| money, cities, policies, itinerary, allowances, personal_days, receipts, mileage, sheets, calculations | What's entered, and the arithmetic |
| proofs/ | The lemmas for itinerary and checks |
| reductions, checks, checks/, review | What the review page says |
| statement_text | The statement for the approver |
| fields, forms, trip_forms, expense_forms, policy_forms, editing | From typed text to checked values |
| claim_files, policy_files, statement_files | Reading and writing |
| app, view, pages, review_page, dialogs, styles, words, main | The state, the screen and the keys |
