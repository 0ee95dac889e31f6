# Notes

## Open questions
None.

## Rules that must always hold
1. A day earns one allowance at most, however many cities it touches.
2. Reductions never take a day's allowance below zero.
3. Spending on the company card is never repaid to the traveler.
4. Every receipt's allowed and disallowed parts add up to its converted total, to the cent.
5. Every cent that's taken off is explained on the review page, which leads to the field behind it.
6. A claim is saved only from the review page, and never with a mistake that the page lists.
7. What I've entered isn't lost, and a saved claim changes only when I save it again.
8. On a trip that ends at home, entering or leaving out clock changes never changes a day's allowance.
9. Lodging for more nights than the trip has is always warned of.
10. Marking a day personal never leaves the traveler better off.
11. On a saved claim, the employer bears no allowance, night's lodging, taxi, parking or mileage for a personal day, whoever paid.
12. Every cent that personal days take off is explained once on the review page.
13. The statement's figures are those on the screen, to the cent.
14. A statement never passes a draft off as saved.
15. A statement says Saved only of the claim that's saved on disk as it's written.
16. An invisible character in a city never changes what's paid.
17. Writing a statement never costs me a claim or a policy.

## Other rules
- Home is the city where the first leg starts. Cities are compared without regard to case, to the number and kind of spaces between their words, or to characters that aren't drawn (Unicode's default-ignorable ones). Those are kept as entered, and a zero-width space doesn't part two words. Other names for a city aren't matched: "Zurich" isn't "Zürich", and gets the standard rate with no warning, and a return to "Chicago O'Hare" isn't a return to "Chicago".
- The form refuses a rate for a city that already has one. If a file's policy has a city twice, the first rate counts, and the second can only be renamed or removed.
- A day is a calendar date on the clock at home, and meals are marked on those dates. Time at home between legs earns nothing, time that overlapping legs share counts once, and if the last leg doesn't lead home, allowances stop when it arrives.
- A day earns the rate of the destination of the last leg, in the order entered, whose departure date as entered is that day or earlier, not counting the way home. But a leg sets no rate before its own time away began, which is the departure date entered for that time away's first leg.
- A stop is the time from one leg's arrival to the next leg's departure, both as entered. The way home is every leg after the last stop of 4 hours or more away from home, or if there was none, just the leg that arrives home. Each time away is judged by itself. One that doesn't come home has no way home, and nor has a single leg from home to home, which earns home's rate.
- Legs stay in the order they were entered. A leg's clock change says how long it took, and lets it arrive at an earlier local time than it left. It may be left out, with no warning, and the clocks there are then taken to be the same as where the leg started. That can move the end of a trip that doesn't come home.
- A time away from home is put on the clock at home by the clock changes since leaving. A time at home is taken as it was entered, so a clock change that's left out can't alter how long a round trip was. No day after 9999-12-31 counts.
- A day with less than 24 hours away is partial, or short if it's under the policy's hours. Each earns its own share of the rate.
- A provided meal takes off a share of the full rate, even on a partial day, but no more than is left. Meals come off in the order they're eaten.
- Meals belong to a date. If the legs no longer cover it, they're kept but take nothing off.
- A personal day is a day of the trip whose date is marked personal. If the legs no longer cover a marked date, the mark is kept and affects nothing, and its warning leads to where it can be cleared.
- A personal day earns nothing. One line takes off its whole rate and leads to the mark, and it has no line for being partial or for meals. Its meals are kept, and count again when the mark is cleared.
- A lodging receipt's nights begin on its first night and the dates that follow, and a night is personal if it begins on a personal day. The first night starts blank, and while it's blank none of the nights is personal. If the trip has a personal day, each blank one is a mistake. Like its nights, a receipt's first night is only kept if it's for lodging.
- A taxi or parking receipt that's dated on a personal day isn't allowed, and a drive on one earns nothing. A fare or other business receipt on one is allowed as on any day, with a warning. Those lines and warnings lead to the date. A receipt's or a drive's date is compared as it was entered, with no clock change.
- Each share, conversion and drive is rounded by itself, and half a cent goes up.
- A receipt's personal part comes off first. Then personal days take their share of the rest, which for lodging goes by the number of nights and is rounded once. Its category's limit applies last, and is for one receipt, or for one night of lodging that isn't personal. Whatever takes nothing off has no line.
- A receipt for the traveler's own meal is never allowed, since the allowance pays for that meal. On the company card, the traveler owes it.
- The Receipts page shows each receipt's date, and leaves out the year if it's the one in which the first leg starts. A first night is only shown on its receipt's form.
- A new receipt has no payer until one is chosen. Cash from an advance counts as the traveler's own money.
- Receipts and drives may be dated outside the trip, since fares are often paid ahead. A refund is entered by lowering its receipt.
- Whoever fills in the form may edit the policy, and the built-in one is a made-up example. A saved claim holds the policy that it was worked out under.
- Changing the policy's currency or distance unit converts no number. If there's an advance or a drive whose meaning changes, the program says so once, and that doesn't stop a save. After a change of currency, each receipt has to be accepted again before the claim can be saved.
- These get a warning, and don't stop a save: two receipts with the same date and amount, two lodging receipts that share a night, a leg that doesn't start where the last one ended, a leg or a stay of 28 days or more, a trip that doesn't end at home, meals or a personal mark on a date outside the trip, a fare or other business receipt on a personal day, lodging for a night that isn't one of the trip's, and lodging for more nights than the trip has.
- Two receipts have the same amount if they have the same printed amount and currency, or the same converted total, whatever their payers, categories and personal parts. The later one gets one warning, which names the first receipt of its date that matches either way, and leads to its own amount.
- A lodging receipt that shares a night with earlier ones gets one warning, which names the first of them and leads to its own first night. That holds whoever paid, beside any other warning, and even for a night outside the trip. One with no first night shares none.
- The trip's nights are the midnights, on the clock at home, after leaving home and before coming back, or before the last arrival if it doesn't come home. A midnight at home between two times away isn't one. The nights of all lodging receipts are added up in the order entered, whoever paid, and only the first receipt that takes the sum past the trip's gets the warning. It gives both totals, leads to that receipt's nights and changes no figure. A claim with no legs doesn't get it. Personal nights count on both sides.
- On a claim with legs, a lodging receipt that has a first night gets one warning if any of its nights isn't one of the trip's. It leads to the first night, and changes no figure.
- Numbers are typed with a point, no commas and no more decimal places than the field has, even zeros, so an advance of 1.250 is refused. A foreign amount may have three places, so there 1.250 is one and a quarter. So that totals can't overflow, an amount is under ten billion, before and after it's converted, an exchange rate is under ten million, and nights, a distance and a mileage rate are at most 99,999.
- What's typed in a form isn't kept until the form is accepted.
- A claim's file that something else has changed since it was opened isn't overwritten. A write that the disk reports as failed may still have happened, so a file that holds exactly that write counts as unchanged. Changes that still can't be written when the program ends are printed, and it exits with 1.
- A saved claim whose figures aren't what its sheet comes to, as after an edit by hand or a change in these rules, is reported and shown as a draft. Its figures stay as they are until it's saved again.
- A damaged claim or policy file stops the program from starting, and is left alone. If two people write the company's policy, the later one wins.
- A statement is of the claim as it stands, even with mistakes, and is only written when `t` is pressed on the review page. That doesn't save the claim. It says Saved just if the screen then does, so it says Draft where the screen says Not on disk.
- While the screen says Saved, `t` reads the claim's file before it writes the statement, and so does an `s` that fails. If the file is missing, can't be read, or doesn't have this sheet saved with these figures, the screen says Draft until a save succeeds, even if the file is put back. The `t` that finds this says why, even if it can't write the statement. Another window's draft doesn't count, and no other key looks.
- A statement's name is the claim's, with .txt in place of whatever follows the last dot. A name with no ending, such as trip or .trip, gains one. So trip and trip.json share a statement, and the later one wins.
- A statement replaces what's there with no question, and follows a link as a claim's file does. But it's refused if it would land where the open claim or the company's policy is or would be written, by any chain of links from either side. It's also refused if the file there begins with `{`, after any byte-order mark and any of Unicode's white space.
- Nothing in a statement is cut short, wrapped or lined up in columns, since an email may have any width and font. A line break, or any other control character or direction mark in what was entered, is written as a space.
