# Notes

## Open questions
SPEC.md is a short brief, so these were decided without the owner. The answer in force follows each.

- **Does a fund need a residence certificate too, or only the owner?** Every fund on the branch needs
  one, including the fund that the bank pays. The owner's country alone chooses the rate.
- **What if two approved papers cover the same day?** The one that was submitted last counts, on the
  days that it covers, whichever was approved first. That is also how a paper is corrected.
- **How is tax rounded?** For each owner on each branch, to the nearest minor unit, with a half going
  up. So the total can differ a little from the rate on the whole dividend, and a share of one cent
  bears no tax at 30%.
- **Is there a deadline for late papers?** No. A payment of any age is corrected.

## Rules that must always hold
1. Nobody gets a reduced rate unless every certificate along their branch is approved and valid on
   the payment date.
2. Tax and net amounts add up exactly to the dividend, before and after every correction.
3. No paper counts until one analyst has validated it and a different analyst has approved it, and
   what they signed never changes.
4. No fund owns itself: a circular ownership statement is returned for correction.
5. A late paper corrects every payment that it bears on, once. Corrections add up to the difference
   from the first breakdown, and are never rewritten.
6. A fund sees and submits only its own papers, and never learns who another fund's clients are.
