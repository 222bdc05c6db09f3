# Notes

## Open questions
The answer in force follows each.

- **May an approval be refused for lack of memory?** Yes, by rule 7, if its statement would add more
  funds to payments than there's room for. Two ways round that are left: new papers or payments that
  take the room before the rechecks have, and a change that brings many payments back within 100,000
  holdings. Their corrections may then need more memory. Closing both takes moving payments' funds to disk.

## Rules that must always hold
1. Nobody gets a reduced rate unless every certificate along their branch is approved and valid on
   the payment date. A void payment is exempt, and no other is.
2. Tax and net amounts add up exactly to the dividend, before and after every correction.
3. No paper counts until one analyst has validated it and a different analyst has approved it, and
   what they signed never changes.
4. No fund owns itself: a circular ownership statement is returned for correction.
5. A late paper corrects every payment that it bears on, once, unless that payment is void.
   Corrections add up to the difference from the first breakdown, and are never rewritten.
6. A fund sees and submits only its own papers, and is never shown another fund's owners.
7. Within 12 layers and 100,000 holdings, no owner loses relief because a payment is large, and every
   payment that's recorded can be read, corrected and filed, whatever other funds have submitted.
8. When a paper is approved, each of its days then has a paper in force on its subject.
9. No fund submits more than 250,000 holders in a day, even by racing requests or across a restart.
10. Every cent is filed once. Just after a filing, each payment that it considers has entries, over all
    filings, that add up to its gross and to the tax that the papers and rates then give, or to zero if
    it's void.
11. A filing never changes. For each country and currency, all that was `due`, less the last
    `credit_after`, equals all the tax filed.
12. A void payment never changes again, and it takes an analyst other than its recorder to void it.
13. A fund's first tax and net amount for a payment, or zero if it wasn't on it, plus the changes in its
    list of corrections, are its current ones.
14. A fund that keeps asking with `after` gets each of its corrections once, and an item never changes.
15. A rate table bears only on the payments whose dates it applies to.
16. A dismissed admin can do nothing, and there's always an admin who isn't dismissed.

## Other rules
- Late papers have no deadline, so a payment of any age is corrected, even if it has been filed.
- A payment's terms can't be changed. A mistaken one is voided, and recorded under a new reference.
- A payment that's voided before it's filed never has an entry. Nor does a correction that leaves a
  payment's tax as it was filed, or two that cancel out between filings.
- The bank reads `voided` under `/payments` only. Under `/funds`, everyone sees what the fund sees.
- A filing's totals are JSON numbers with every digit, and its `tax` may also be sent in quotes.
- Any two capital letters are a country to file with, and any three a currency, even with no payments.
- Every fund on a branch needs a residence certificate, including the fund that the bank pays. The
  owner's country alone chooses the rate.
- If two approved papers cover the same day, the one that was submitted last counts, on the days that
  it covers, whichever was approved first. That is also how a paper is corrected.
- One analyst can revoke an approved paper. Its days then have no paper until a newer one is approved:
  the paper that it replaced doesn't come back.
- Tax is rounded for each owner on each branch, to the nearest minor unit, with a half going up. So the
  total can differ a little from the rate on the whole dividend, and a share of one cent bears no tax
  at 30%. Over 20,000 equal owners, $200 bears none, and $2,200 bears $600 and not $660.
- Admins are trusted. One can use their own invitations to be an agent and both analysts, and they set
  the rates.
- Papers stay in memory for good, and a fund needs no analyst's say to store them, up to its quotas.
  When memory runs short, every fund's papers get 507 until the server is given more.
- Of the first breakdown, only its total tax is kept. Its amounts can be worked back from the current
  lines and the corrections.
- A fund never learns who another fund's owners are, but it may infer these things. It sees the total
  tax of each fund that it holds for, and if that fund has one owner, that gives their rate and so
  hints at their country. It also sees `recheck_pending` when any fund on the payment has a paper
  approved or revoked, and `too_many_branches` when the others' holdings use up the limit. By naming a
  fund in a statement, and seeing if that's returned as circular, it learns whether that fund is above it.
- A fund's amount is split by units. Shares are rounded down, and what's left goes to those that lost
  the most. Ties go to funds, then owners, each in the order of their codes, then unallocated units.
- An owner's code means something only within their fund, so someone who holds through two funds
  needs a certificate from each. An owner who is reached by two branches has a line for each.
- A branch is followed even past a fund that has no certificate, so that its owners are named.
- A statement is circular if, on any of its days, it and the approved statements lead back to its
  fund. So of two waiting statements that make a circle, the second to be approved is returned.
- A paper is returned whole, even if a revoked one is in the way on just one of its days. One that's
  only replaced by a later paper in force is approved, and one that's already approved stays so.
- Any fund may name any registered fund as a holder, without that fund's consent.
- A certificate is a record of the paper's details. No scan is stored.
- A paper that was returned or revoked is final. The fund submits a new one.
- A person's position never changes. What someone signed still stands after they're dismissed.
- An invitation lasts seven days. There's no password reset: an admin dismisses the person, and
  invites them under another name. Only admins can see to it that nobody has two analyst accounts.
- A payment may be dated in the future. It's worked out at once, and corrected like any other.
- A change that moves no money updates the lines' basis, and makes no correction.
- A correction's `causes` has each change since the payment became `recheck_pending` that's for its
  date, and for its country or a fund that was on it or now is. That includes any that moved no money.
  A rate table is for the days that it applied to when it was set.
  A paper that was approved earlier, while its fund wasn't on the payment, may be left out.
- A fund is never told that another fund's paper caused its correction, so its `causes` may leave out
  what moved the money.
- A fund's correction has only totals for the funds that it holds for. Their lines, or even the sum of
  those that were canceled, would show their owners' amounts.
- A fund isn't told when the same money reaches the same holders by other branches. Its lines may then
  be split in another way with no item, so it should book corrections by holder, and not by line.
- A fund that a correction takes off a payment gets 404 for that payment, but keeps its corrections.
- A rate table can be replaced but not removed, and no reduced rate may be over its default.
- A payment follows funds depth first, in the order of their codes. So at the limit of 100,000
  holdings, it's the statements that come later which get `too_many_branches`.
- A payment that was cut short by the earlier limit of 20,000 holdings stays so until its next recheck.
  It's filed as it stands, and a later filing has the correction.
