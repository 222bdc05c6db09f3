# Notes

## Rules that must always hold
1. Nobody gets a reduced rate unless every certificate along their branch is approved and valid on
   the payment date.
2. Tax and net amounts add up exactly to the dividend, before and after every correction.
3. No paper counts until one analyst has validated it and a different analyst has approved it, and
   what they signed never changes.
4. No fund owns itself: a circular ownership statement is returned for correction.
5. A late paper corrects every payment that it bears on, once. Corrections add up to the difference
   from the first breakdown, and are never rewritten.
6. A fund sees and submits only its own papers, and is never shown another fund's owners.
7. Within 12 layers and 100,000 holdings, no owner loses relief because a payment is large, and every
   payment that's recorded can be read, corrected and filed, whatever other funds have submitted. To
   keep room for that, a new paper, a new payment or an approval may get 507. README.md gives the cases
   that still need more memory.
8. When a paper is approved, each of its days then has a paper in force on its subject.
9. No fund submits more than 250,000 holders in a day, even by racing requests or across a restart.
10. Every cent is filed once. Just after a filing, each payment that it considers has entries, over all
    filings, that add up to its gross and to the tax that the papers and rates then give, or to zero if
    it's void.
11. A filing never changes. For each country and currency, all that was `due`, less the last
    `credit_after`, equals all the tax filed.
12. It takes an analyst other than its recorder to void a payment. A void payment never changes again,
    so it's exempt from rules 1 and 5 as the papers change, and no other payment is.
13. A fund's first tax and net amount for a payment, or zero if it wasn't on it, plus the changes in its
    list of corrections, are its current ones.
14. A fund that keeps asking with `after` gets each of its corrections once, and an item never changes.
15. A rate table bears only on the payments whose dates it applies to.
16. A dismissed admin can do nothing, and there's always an admin who isn't dismissed.

## Other rules

### People
- Admins are trusted. They set the rates, and one can use their own invitations to be an agent and both
  analysts. Only they can see to it that nobody has two analyst accounts.
- A person's position never changes. What someone signed still stands after they're dismissed.
- An invitation lasts seven days. There's no password reset: an admin dismisses the person, and invites
  them under another name, since a name stays taken, in capitals or not.

### Papers and rates
- Any fund may name any registered fund as a holder, without that fund's consent.
- A certificate is a record of the paper's details. No scan is stored.
- An owner's code means something only within their fund, so someone who holds through two funds
  needs a certificate from each.
- A statement is circular if, on any of its days, it and the approved statements lead back to its
  fund. So of two waiting statements that make a circle, the second to be approved is returned.
- One analyst can revoke an approved paper. Its days then have no paper until a newer one is approved,
  since the paper that it replaced stays approved but doesn't come back into force. An older one that's
  still in review is returned whole, even if the revoked one is in the way on just one of its days.
  One that's only replaced by a later paper in force is approved as usual.
- A rate table can be replaced but not removed, and no reduced rate may be over its default.

### Payments and corrections
- A fund's amount is split by units. Shares are rounded down, and what's left goes to those that lost
  the most. Ties go to funds, then owners, each in the order of their codes, then unallocated units.
- A branch is followed even past a fund that has no certificate, so that its owners are named. An owner
  who is reached by two branches has a line for each.
- Late papers have no deadline, so a payment of any age is corrected, even if it has been filed.
- A change that moves no money updates the lines' basis, and makes no correction.
- A correction's `causes` has each change since the payment became `recheck_pending` that's for its
  date, and for its country or a fund that was on it or now is. That includes any that moved no money,
  and a rate table is for the days that it applied to when it was set. A paper that was approved earlier,
  while its fund wasn't on the payment, may be left out. A fund is never shown another fund's paper, so
  its own `causes` may lack what moved the money, and have only what didn't.

### What a fund may infer
A fund never learns who another fund's owners are, but it may infer these things.
- It sees the total tax of each fund that it holds for. If that fund has one owner, the total gives their
  rate, and so hints at their country.
- It can sometimes work out one unnamed owner's amount in a fund below, from the change in that fund's
  tax when that owner's rate alone changes.
- It can tell whether a fund above it has a certificate, from its own lines' `basis`.
- It sees `recheck_pending` when any fund on the payment has a paper approved or revoked, and its own
  amount changes when a statement above changes its share.
- It sees `too_many_branches` when other funds' layers or holdings use up the limit.
- By naming a fund in a statement, it learns whether that code is registered. By seeing if the statement
  is returned as circular, it learns whether that fund is above it.
