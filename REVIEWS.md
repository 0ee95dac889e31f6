# Reviews

## 2027-01-06, at 51ebe1c
I read the program and its claims, and typed into the built program at 80 by 24. I tried the ticket's first case, odd numbers, times and pasted text, the date line, personal days with foreign lodging, changing and removing earlier entries, keys under a dialog, and 4,000 random keys. For files, I tried two windows, signals, odd names, links, a pipe, a folder, and files that were cut short or replaced while open. A claim for the whole calendar with 5,000 receipts was saved and had its statement in under 2 seconds. I found two bugs, and no wrong sum or panic.

Every case below uses the example policy and March 2027. The London trip is Ada's, from Chicago on the 3rd at 17:30 to London on the 4th at 07:20 (+6), and from London on the 9th at 10:00 to Chicago at 12:30 (-6). It earns 650.00.

### Bugs
**1. A statement says Saved for figures that aren't the saved claim's.**
- Input: Save the London trip as trip.json in window A, and leave that open. Open it in window B, mark the 6th personal, and press `s` and `t` on the review page. Both files now say that the employer repays 550.00. Press `t` in A.
- Right answer: The statement mustn't call 650.00 Saved (NOTES.md, rule 14), since the approver would pass a sum that isn't in the claim. It does agree with A's screen, as the ticket asks, but that's wrong too.
- What it did: With no warning, it replaced the right statement with one that has "Status: Saved" and "Employer repays: 650.00 USD". Pressing `s` in A gives "The claim isn't saved: something else has changed the file since it was opened", and even then the screen and the next statement say Saved. It also writes Saved if trip.json has been deleted, or replaced by a file that has only a draft.

**2. Through a link, a statement takes the place of a claim or a policy that isn't written yet.** This one is unlikely.
- Input: In an empty folder, `ln -s trip.json trip.txt`, or `ln -s trip.txt trip.json`. Open trip.json, press `7` and `t`, and then enter a traveler.
- Right answer: `t` refuses, as it does for those links once the claim exists. NOTES.md says that links are followed, and that the open claim and the company's policy are protected "even before they're written".
- What it did: trip.json became the statement. The traveler couldn't be written ("something else has changed the file"), quitting printed the claim and exited with 1, and trip.json no longer opens. With trip.txt linked to a travel-policy.json that doesn't exist yet, the statement became the policy's file, and the program then wouldn't start.

### Gaps for the owner to decide
These follow README.md and NOTES.md, but could hurt someone. I saw each one.
- **The statement doesn't say that the traveler changed the policy.** With the company's taxi limit at 80.00, clear the claim's own limit and claim a taxi of 500.00. The statement says Saved and "allowed 500.00", and nothing about the policy. The claim's file has the policy, but the approver now reads the statement.
- **A stay can be allowed twice with no warning.** On the London trip, enter 400.00 for 2 nights from the 4th, on the card and dated the 8th, and again in own money and dated the 4th. Both are allowed, and 400.00 is repaid. The receipts' dates differ, and 4 nights fit in the trip's 6.
- **`t` replaces a damaged claim, or whatever trip.txt links to.** A claim in trip.txt that was cut short was lost, and so were notes that it linked to. A claim named "St. Louis" writes St.txt, a name that "St. Paul" would share.
- **A private claim gets a statement that others can read.** With trip.json at mode 600, the new trip.txt had 644.
- **A taxi's local date can miss a personal day.** Leave Tokyo on the 7th at 01:00 for Chicago on the 6th at 22:00 (-15), with the trip's last two days, the 5th and 6th, personal. A taxi dated the 7th is repaid with no warning, and the Days page has no 7th to mark.
- **`t` takes 6 seconds for 5,000 legs,** against 0.1 for 500. No real trip is that long.

The owner has already settled the rules behind these. This is what they can cost:
- Two overnight trips to New York, on the 1st and the 22nd, with "Chicago O'Hare" as the city between them, are paid for the 19 days at home, with no warning.
- A leg to "İZMİR" doesn't get the rate for "İzmir", though in Turkish those differ only in case. It earned 60.00 a day in place of 120.00, with no warning.
- A day trip with 3h 59m in New York, and an hour in Detroit on the way back, earns Detroit's 45.00 and not 67.50.
- After a change of currency, an advance of 300.00 USD is saved as 300.00 JPY. The screen says so once, and the statement doesn't.
- A receipt for 1.250 EUR at 1.1 comes to 1.38.

## 2027-01-06, at c2a3e09
I looked where the review above didn't, and found one more bug. The code is the same, so its two still stand. The policy, the month and the London trip are as above.

I typed 150 random claims into the built program, each with its own policy, time zones, meals, personal days, receipts and a drive, some over a new year or a leap day. Every statement's five figures matched a separate model's, and accepting the forms again changed no file. I also tried 12,000 random keys and clicks while resizing from 1 by 1 to 250 by 70, Ctrl-Z in a form, a policy in rupiah, 40,000 cities, a description of 1 MB, a mistyped year, files from before personal days, files edited by hand, a missing folder and a write that runs out of room. None gave a wrong sum or a panic.

### Bug
**1. A city that's pasted with an invisible character becomes another city, and changes what's paid.** Text that's copied from a web page or an email can have one.
- Input: On the London trip, paste "London" with a zero-width space (U+200B) after it as the first leg's To. U+200E, U+202C and U+FEFF do the same.
- Right answer: 650.00, or else a refusal or a warning. The city is spelled as in the policy and is drawn the same, so this isn't one of the "other names" in NOTES.md, which a traveler can see and correct.
- What it did: It saved 390.00, with no warning. The Days page shows "London" at 60.00, and the Policy page "Rate for London" at 100.00. With U+200B in the policy's city, the result is the same, and a second "Rate for London" is then accepted.
- It can overpay too. Enter Chicago to New York on the 1st and the 22nd (08:00 to 11:00, +1), and back on the 2nd and the 23rd (17:00 to 19:00, -1). That earns 270.00. With "Chicago" and U+200B pasted as leg 2's To, which leg 3's From then copies, the Legs page looks the same, but 1,425.00 is saved with no warning, and the 19 days at home are paid.

### Gaps for the owner to decide
I saw each one.
- **A card payment that's entered again in another currency is repaid with no warning.** Enter a fare on the 8th as 127.00 USD on the card, as the card's bill has it, and as 100.00 GBP at 1.27 in own money, as the receipt has it. 127.00 is repaid. The statement lists both with the same date and total, but there's no warning of "the same date and amount".
- **An approver can't check a conversion.** A fare of 100.00 GBP at 12.7, in place of 1.27, appears only as "total 1,270.00, allowed 1,270.00". The statement has no foreign amount, rate or category unless a reduction mentions it, so a dinner under Other business is allowed unseen too.
- **A mistyped `--policy` pays the made-up example's rates.** With London at 70.00 in our-policy.json, `--policy our-polcy.json` says "There's no company policy yet" until the first key. The London trip is then saved at 650.00, and nothing on the review page says that the policy is the example.
- **`w` in an old claim drops all that the company has added since.** With 302 cities in travel-policy.json, `w` and `y` in a claim from before they were added left 2, and no copy. It says on opening that the policies differ, but the question doesn't say what will go.
- **Changes that are "Not on disk" are lost if the terminal is closed.** Change the claim in window B, add a receipt in the older window A, and close A's terminal. The receipt is in no file, since such changes are only printed, and they can't be saved under another name.
- **A taxi from a year before the trip is repaid with no warning.** One of 50.00 dated 2026-03-08 was. The reason that NOTES.md gives for allowing any date is fares that are paid ahead.
- **A statement can say both Saved and Must fix.** That took an edit by hand, which blanked the saved claim's traveler.
