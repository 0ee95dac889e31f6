# Notes

## Open questions
SPEC.md leaves these open. Each says what the program does until the owner decides.

- **Which city's rate does a day with several cities earn?** That of the last city that the traveler set out for by the end of the day, not counting the way home. It isn't the highest of them.
- **Can a receipt for the traveler's own meal be repaid?** No, since the allowance already pays for that meal. On the company card, the traveler owes it.
- **Who may edit the policy?** Whoever fills in the form. A saved claim holds the policy that it was worked out under, so an approver can see it.
- **What are the company's figures?** The built-in policy is a made-up example.

## Rules that must always hold
1. A day earns one allowance at most, however many cities it touches.
2. Reductions never take a day's allowance below zero.
3. Spending on the company card is never repaid to the traveler.
4. Every receipt's allowed and disallowed parts add up to its converted total, to the cent.
5. Every cent that's taken off is explained on the review page, which leads to the field behind it.
6. A claim is saved only from the review page, and never with a mistake that the page lists.
7. What I've entered isn't lost, and a saved claim changes only when I save it again.
