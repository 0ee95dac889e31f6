# Notes

## Open questions
None.

## Rules that must always hold
1. A day earns one allowance at most, however many cities it touches.
2. Reductions never take a day's allowance below zero.
3. Spending on the company card is never repaid to the traveler.
4. Every receipt's allowed and disallowed parts add up to its converted total, to the cent.
5. Every cent that's taken off, by a personal day or anything else, is explained once on the review page, which leads to the field behind it.
6. A claim is saved only from the review page, and never with a mistake that the page lists.
7. What I've entered isn't lost, and a saved claim changes only when I save it again.
8. On a trip that ends at home, entering or leaving out clock changes never changes a day's allowance.
9. Lodging for more nights than the trip has is always warned of.
10. Marking a day personal never leaves the traveler better off.
11. On a saved claim, the employer bears no allowance, night's lodging, taxi, parking or mileage for a personal day, whoever paid.
12. The statement's figures are those on the screen, to the cent.
13. A statement says Saved only of the claim that's saved on disk as it's written, and never of a draft.
14. An invisible character in a city never changes what's paid.
15. Writing a statement never costs me a claim or a policy.

## Other rules
These are the ones that neither SPEC.md nor README.md gives.

### Cities and legs
- Home is the city where the first leg starts.
- Cities are compared without regard to case, to the number and kind of spaces between their words, or to characters that aren't drawn (Unicode's default-ignorable ones). Those are kept as entered, a zero-width space doesn't part two words, and a city that has nothing else is accepted.
- Other names for a city aren't matched: "Zurich" isn't "Zürich", and gets the standard rate with no warning, and a return to "Chicago O'Hare" isn't a return to "Chicago".
- A leg's clock change says how long it took, and lets it arrive at an earlier local time than it left. It may be left out, with no warning, and the clocks there are then taken to be the same as where the leg started. That can move the end of a trip that doesn't come home.
- A time at home is taken as it was entered, and any other is put on the clock at home by the clock changes since leaving.
- A stop is the time from one leg's arrival to the next leg's departure, both as entered. The dates that decide a day's rate are as entered too.
- A single leg from home to home has no way home, and earns home's rate.

### Days
- Time at home between legs earns nothing, time that overlapping legs share counts once, and if the last leg doesn't lead home, allowances stop when it arrives. No day after 9999-12-31 counts.
- A day with less than 24 hours away is partial, or short if it's under the policy's hours.
- Meals come off in the order they're eaten.
- Meals and a personal mark belong to a date. If the legs no longer cover it, they're kept but take nothing off, and a warning leads to where they can be cleared.
- A personal day has one line on the review page, for its whole rate, and none for being partial or for meals. Its meals count again when the mark is cleared.

### Receipts and drives
- Each share, conversion and drive is rounded by itself, and half a cent goes up. A stay's personal nights are one share.
- A lodging receipt's nights begin on its first night and the dates that follow. The first night starts blank, and while it's blank none of the nights is personal. A receipt only keeps its nights and its first night if it's for lodging.
- Receipts and drives may be dated outside the trip, since fares are often paid ahead. A refund is entered by lowering its receipt.
- A new receipt has no payer until one is chosen. Cash from an advance counts as the traveler's own money.
- The Receipts page leaves the year out of a date if it's the one in which the first leg starts.

### Warnings
- A leg gets one if it doesn't start where the last one ended, if it or the stay before it lasts 28 days or more, or if it's the last and doesn't lead home.
- A repeated receipt gets one, whatever the payers, categories and personal parts. So does a stay that shares a night, whoever paid, and even for a night outside the trip. Each names the first earlier receipt that matches.
- The trip's nights are the midnights, on the clock at home, after leaving home and before coming back, or before the last arrival if it doesn't come home. The nights of all lodging receipts are added up in the order entered, whoever paid and personal or not, and the warning of too many gives both totals.

### The policy
- Whoever fills in the form may edit the policy. A saved claim holds the policy that it was worked out under. If two people write the company's, the later one wins.
- The form refuses a rate for a city that already has one. If a file's policy has a city twice, the first rate counts, and the second can only be renamed or removed.
- Changing the currency or the distance unit converts no number. If there's an advance or a drive whose meaning changes, the program says so once, and that doesn't stop a save. After a change of currency, each receipt has to be accepted again before the claim can be saved.

### Typing
- Numbers are typed with a point, no commas and no more decimal places than the field has, even zeros, so an advance of 1.250 is refused. A foreign amount may have three places, so there 1.250 is one and a quarter.
- So that totals can't overflow, an amount is under ten billion, before and after it's converted, an exchange rate is under ten million, and nights, a distance and a mileage rate are at most 99,999.
- What's typed in a form isn't kept until the form is accepted.

### Files
- A claim's file that something else has changed since it was opened isn't overwritten. A write that the disk reports as failed may still have happened, so a file that holds exactly that write counts as unchanged.
- While a change can't be written, the screen says Not on disk, and a statement says Draft. If it still can't when the program ends, the claim is printed, and the exit code is 1.
- A saved claim whose figures aren't what its entries come to, as after an edit by hand or a change in these rules, is shown as a draft. Its figures stay as they are until it's saved again.
- A damaged claim or policy file stops the program from starting, and is left alone.
- An `s` that fails checks the claim's file as `t` does. Another window's draft there doesn't stop the claim being Saved, but once it has stopped, putting the file back doesn't undo that. The `t` that finds the loss says why, even if it can't write the statement.

### The statement
- Its name is the claim's, with .txt in place of whatever follows the last dot. A name with no ending, such as trip or .trip, gains one. So trip and trip.json share a statement, and the later one wins. It follows a link as a claim's file does.
- An opening brace protects a file even after a byte-order mark, or any of Unicode's white space.
- Nothing in it is cut short, wrapped or lined up in columns, since an email may have any width and font. A line break, or any other control character or direction mark in what was entered, is written as a space.
