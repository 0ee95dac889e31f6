# tripclaim

tripclaim is a travel expense form for the terminal. You enter a trip's legs, receipts and mileage. It works out each day's meal allowance under the company's policy, converts foreign receipts, and separates what the employer repays from what you owe. Then it explains every reduction, saves the claim, and writes a statement in plain text for whoever approves it.

## A first claim
Build the program at the top of this project, and start it in an empty folder. The terminal should be 80 by 24 or larger.

    stet build
    tripclaim="$PWD/tmp/main"
    cd "$(mktemp -d)"
    "$tripclaim" trip.json

The folder has no company policy, so the claim gets a made-up example, in which a day in London earns 100.00 and a taxi is allowed up to 80.00.

Now enter Ada's week in London. In a form, Tab moves to the next field, and Enter accepts the whole form.

1. Press Enter to open the trip's form. Type `Ada`, Tab, `Trade fair`, Tab, `200` and Enter. That's a cash advance, so the foot of the screen says that the traveler owes 200.00 USD.
2. Press `2` for the Legs page, and `a` to add a leg. Type `Chicago`, `2027-03-03`, `17:30`, `London`, `2027-03-04`, `07:20` and `+6`, with a Tab between each and the next, and press Enter.
3. Press `a` for the way back, which already starts in London. Press Tab, and Ctrl-U to clear the date. Type `2027-03-09`, `10:00`, `Chicago`, `2027-03-09`, `12:30` and `-6` in the same way, and press Enter. The employer now repays 650.00 USD.
4. Press `3` for the Days page, Down to select the 4th, and `l` to say that its lunch was provided. That leaves 620.00 USD.
5. Press `4` for the Receipts page, and `a`. Press Tab to keep the date, and type `Taxi`. Press Tab, and Space three times to choose Taxi or parking. Press Tab three times, and Space to choose Own money. Press Tab, type `95`, and press Enter. The employer repays 700.00 USD, and the balance due to the traveler is 500.00 USD.
6. Press `7` for the Review page, which explains each reduction. Press `s` to save the claim, `t` to write its statement, and `q` to quit.

The claim is now in trip.json, and `cat trip.txt` shows the statement:

    TRAVEL EXPENSE CLAIM
    Traveler: Ada
    Purpose: Trade fair
    Status: Saved

    THE EMPLOYER REPAYS
    Meal allowances: 620.00 USD
    Receipts, own money: 80.00 USD
    Mileage: 0.00 USD

    THE TRAVELER OWES
    Cash advance: 200.00 USD
    Disallowed on the card: 0.00 USD

    TOTALS
    Employer repays: 700.00 USD
    Traveler owes: 200.00 USD
    Balance due to traveler: 500.00 USD

It goes on to list each day, receipt and drive, and then every line of the Review page. Here those are 25.00 off each of the two partial days, 30.00 for the lunch, and 15.00 for the taxi that was over its limit.

## Pages and keys
`1` to `7`, or Left and Right, turn the page. Up and Down select a line, Enter edits it, and `q` quits. Esc cancels a form. If the selected line of a table doesn't fit, it's repeated below.

| Page | What's on it | Its keys |
|-|-|-|
| 1 Trip | The traveler, the purpose and any cash advance | |
| 2 Legs | Each leg's cities and local times | `a` adds, `x` removes, `u` moves up |
| 3 Days | Each day's allowance | `b`, `l` and `d` mark a meal as provided, `p` marks the day as personal |
| 4 Receipts | Each one's date, who paid, the exchange rate and any personal part | `a` adds, `x` removes |
| 5 Mileage | Drives in the traveler's own car | `a` adds, `x` removes |
| 6 Policy | Rates, reductions and limits | `a` adds a city, `x` removes one, `w` makes this the company's policy, `l` loads the company's |
| 7 Review | Mistakes, warnings and the reason for each reduction | Enter jumps to the field behind a line, `p` to the policy's rule, `s` saves, `t` writes a statement, `r` goes back to the last save |

A new claim takes a copy of the company's policy. That's in travel-policy.json in the working folder, unless you name another file, as in `"$tripclaim" trip.json --policy our-policy.json`.

## How a claim is worked out
The employer repays the allowances, the mileage and the allowed part of what you paid. You owe the advance and the disallowed part of what went on the company card.

**A day** on which you were away, by the clock at home, earns one allowance. A partial or a short day earns the policy's share of the rate. A provided meal takes off its share of the full rate, or all that's left.

**A day's rate** is the one for the destination of the last leg, in the order entered, whose departure date is that day or earlier, not counting the way home. A city with no rate of its own gets the standard one. A leg sets no rate before the date on which its own time away from home began, even if it bears an earlier one across the date line.

**The way home** is every leg after the last stop of 4 hours or more away from home, or if there was none, just the leg that arrives home. Each time away is judged by itself, and one that doesn't come home has no way home. The times can't tell a short visit from a connection. So a visit of under 4 hours on the way home doesn't earn its city's rate, and a wait of 4 hours or more between planes does.

**A drive** earns its distance times the policy's mileage rate.

**A receipt** comes to its amount times the exchange rate that you enter. Its personal part comes off first, then what personal days take, and then what's over the category's limit. A limit is for one receipt, or for one night of lodging that isn't personal. Personal spending is never allowed, and nor is your own meal, which the allowance pays for. The form can't know what a longer stay added to a fare, so enter that as the fare's personal part.

**A personal day** is a day of the trip that you mark as your own. It earns no allowance and no mileage, and a taxi or parking receipt on it isn't allowed. A lodging receipt loses the share of its nights that begin on one, so on such a trip it needs its first night. Receipts and drives go by their dates as entered, with no clock change.

**Mistakes and warnings.** A mistake says Must fix, and stops a save. It's a missing traveler, no legs, times that are out of order, a receipt that isn't converted to the policy's currency, or a first night that's needed and blank. A warning says Check, and neither changes a figure nor stops a save. There's one for a leg that looks wrong, and for each of these:
- Meals or a personal mark are on a date outside the trip.
- A fare or other business receipt is dated on a personal day.
- A receipt has an earlier one's date and amount, either as printed or as converted. It may be a card payment that you entered again as your own.
- A stay shares a night with an earlier one, or has a night outside the trip. One with no first night gets neither warning.
- The lodging adds up to more nights than the trip has. The warning leads to the first receipt that goes over.

A claim with no legs gets no warning about nights outside the trip, or too many of them.

## Saving and the statement
Each accepted change is kept in the file as a `draft`, so you can quit at any time. The file's `saved` claim, which has the totals, changes only when you press `s`.

The statement is written beside the claim. It doesn't save the claim or follow later changes, so press `t` again after a correction or a save. It only says Saved if the screen does, and this very claim is saved in the file when you press `t`. If the file has changed, is missing or can't be read, the page says so, and both say Draft until a save succeeds. The screen goes by what this window last opened or saved, so it can say Saved of a file that's gone until you press `t` or `s`.

A statement replaces what's there without asking, with two exceptions. It's refused if it would land where the open claim or the company's policy is or would be written, even through links, so a claim that's itself named trip.txt has to be renamed first. And it never replaces a file whose first character, after any white space, is `{`. That's the only way that it can tell a damaged claim or policy, so one that has lost its opening brace is replaced, and any other file that begins with one is kept.

## What's proved
`stet prove` shows that the following hold for any trip, from what's been entered to the figures and the text that's made for a file.

- **The sums.** Each day's allowance, each receipt's parts, each drive and the totals are as described above, to the nearest cent, even if legs overlap. Each date away has exactly one allowance, no other date has any, and finding the dates never panics. A receipt's parts add up to its converted total.
- **No unfair gain.** Adding a receipt on the company card never changes what the employer repays. Neither that nor marking a day personal leaves the traveler better off. On a claim that can be saved, the employer bears no allowance, mileage, taxi or parking for a personal day, and none of a stay's share for one, to the nearest cent. On a trip that ends at home, clock changes alter no day's allowance.
- **Reductions.** Whatever takes something off has one line, and the lines add up to all that was taken off. Each points to the field behind it, and to the policy's rule if it has one.
- **Mistakes and warnings.** A mistake is listed exactly when the claim has one. Meals outside the trip always have a line. Each other warning in the list above appears exactly when it applies, once, and points to its field.
- **Editing and saving.** A form changes only its own part of the claim, and the figures and lines that the pages draw from are never stale. Only the Review page can save. A claim with a mistake writes nothing, and any other is tried, as it stands and with its own figures. A draft leaves the saved claim as it was, and the text for either reads back the same. A claim that opens shows an error exactly when its saved figures are wrong.
- **The statement.** Only the Review page can write one, which neither saves nor changes the claim. It has the totals that the pages draw from, and a line that ends with the right amounts for each day, receipt and drive. It says Saved exactly when the window did and the file, read again, bears that out, and the window then agrees. A save that fails is checked against the file in the same way. No control character that was entered reaches the text.
- **Files.** Nothing writes to a file but a save, a draft, a statement and the company's policy. A statement goes to just one path, which is worked out from the claim's.

The proofs assume that adding up the amounts and the nights doesn't overflow. They also rely on four helpers that are only tested: whether two spellings are the same city, turning a date and a time into minutes, how an amount is written, and which characters are control characters.

## What's only tested
- **The screen.** Tests cover the keys, all that's drawn, reading typed text into the right fields, keeping an accepted form and removing an item. The limits on amounts, rates and dates are checked as a form or a file is read.
- **The wording.** They cover the words, numbers and order of the Review page's lines, which mistake or earlier receipt is named, the warnings about legs, and the rest of the statement.
- **The disk.** They cover reading the files, what reaches the disk, the company's policy file, that every change is kept as a draft, and that another window's changes aren't overwritten. They also cover the statement's name, that it never replaces a claim or a policy, and that only a save makes a claim Saved again once its file was found without it.

`stet test --scripts` runs them all. They compare random trips with a diary, random personal days with sums by hand, and statements with the screen, and they try a failing disk, a power cut, a kill and two windows on one claim. For overflow, one runs the longest trip at the highest rate, with 5,000 of the largest receipts, again with the most nights on each, and again with 33,600 personal days.

## The code
| In src/ | What they have |
|-|-|
| money, cities, policies, itinerary, allowances, personal_days, receipts, mileage, sheets | What's entered, and the arithmetic of each part |
| calculations | All that a sheet comes to |
| checks, checks/ | The mistakes and warnings, grouped by what they look at |
| reductions, review | The rest of what the Review page says |
| proofs/ | The lemmas for itinerary and checks |
| statement_text | The statement for the approver |
| fields, forms, trip_forms, expense_forms, policy_forms, editing | From typed text to checked values |
| claim_files, policy_files, statement_files | Reading and writing, and whether a claim is Saved |
| app, view, pages, review_page, dialogs, styles, words, main | The state, the screen and the keys |
| NAME.tests | The tests of NAME.stet. samples.tests has the trips that they share, and several_runs.tests runs several copies of the program |
| view/ | The tests that type into the screen, by subject, and their helpers |

test/run.stet types into the built program, beginning with the example above. NOTES.md has the rules that must always hold, and the finer ones that this page leaves out.
