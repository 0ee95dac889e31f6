# tripclaim

A travel expense form for the terminal. It works out each day's meal allowance from a trip's legs, converts foreign receipts, and separates what the employer repays from what the traveler owes.

    stet build
    tmp/main trip.json
    tmp/main trip.json --policy our-policy.json

That opens the claim in trip.json, or starts one. A new claim takes a copy of the company's policy from travel-policy.json in the working folder, or from the file that `--policy` names. If there's none yet, it gets an example. The screen is laid out for 80 by 24 or larger.

## Using it
`1` to `7`, or Left and Right, turn the page. Up and Down select a line, Enter edits it, and `q` quits. In a form, Tab moves to the next field, Space chooses, Enter accepts and Esc cancels.

| Page | What's on it | Its keys |
|-|-|-|
| 1 Trip | The traveler, the purpose and any cash advance | |
| 2 Legs | Each leg's cities and local times | `a` adds, `x` removes, `u` moves up |
| 3 Days | Each day's allowance | `b`, `l` and `d` mark a meal as provided |
| 4 Receipts | Who paid, the exchange rate and any personal part | `a` adds, `x` removes |
| 5 Mileage | Drives in the traveler's own car | `a` adds, `x` removes |
| 6 Policy | Rates, reductions and limits | `a` adds a city, `x` removes one, `w` makes this the company's policy, `l` loads the company's |
| 7 Review | Mistakes, warnings and the reason for each reduction | Enter jumps to the field behind a line, `p` to the policy's rule, `s` saves, `r` goes back to the last save |

The employer repays the allowances, the mileage and the allowed part of what the traveler paid. The traveler owes the advance and the disallowed part of what went on the company card.

Each accepted change is kept in the file as a `draft`, so you can quit at any time. The file's `saved` claim, which has the totals, changes only when you press `s`.

## What's proved
- No date earns two allowances. A day's rate is a single one of the policy's, and what's paid is between zero and that rate. Which dates count, which city's rate each gets and the size of each reduction are only tested.
- Adding a receipt on the company card never changes what the employer repays, and never leaves the traveler better off. The traveler owes exactly the advance and the card's disallowed parts.
- A receipt's converted total is its amount times its rate, to the nearest cent, and its allowed and disallowed parts add up to that exactly. Nothing is allowed on a personal receipt or the traveler's own meal. Finding the limit for other receipts is only tested.
- A drive earns its distance times the mileage rate, to the nearest cent.
- The list of reductions adds up to all that was taken off the days and the receipts. Their wording, their display and the jumps to their fields are only tested.
- A save is refused, and writes nothing, if there's no traveler, there are no legs, the legs' times are out of order, or a receipt's rate leads to a currency other than the policy's.

That a save comes from the review page is checked at run time. The forms, the screens and the files are only tested, including with a failing disk, a kill and two windows on one claim.

## The code
| In src/ | What they have |
|-|-|
| money, policies, itinerary, allowances, receipts, mileage, sheets, statements | What's entered, and the arithmetic |
| reductions, checks | What the review page says |
| fields, forms, trip_forms, expense_forms, policy_forms, editing | From typed text to checked values |
| claim_files, policy_files | Reading and writing |
| app, view, pages, review_page, dialogs, styles, words, main | The state, the screen and the keys |
