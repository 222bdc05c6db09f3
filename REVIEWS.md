# Reviews

## 2027-01-07, of b68b59a

Three bugs were found. None gave a wrong amount, lost data or showed a fund another's owners.

### What was tried
All of it was through the built server.
- Twelve random histories against a separate model, with layers of funds, shared holders, ties, amounts
  from 1 to 10^15, revocations, new rates, voids, filings and kills while rechecks waited. Every
  breakdown, filing and fund's list agreed, and asking with `after` gave each item once.
- Strangers, other funds' agents and cursors, dismissed people, replaced invitations, repeated
  idempotency keys, and odd dates, numbers and names.
- Data that 09e7246 saved, with a recheck pending. Each fund's list was right after the upgrade.
- 150 corrections of 99,951 lines each, read by seven callers at once with 1 GB.
- Long histories of payments through many funds, and large batches of approvals (bugs 1 and 2).

### Bugs, worst first

**1. Once payments through many funds have piled up, a country can't be filed with again.**
- *Input:* Register 20,000 funds, and approve a statement of fund A that holds one unit for each. Record
  one US payment in USD to A for each day from 2020-01-01, and file after every tenth. After the 130th,
  file a day at a time.
- *Right answer:* The filing through 2020-05-08 has one entry, as the day before's did. The payments are
  within README.md's limits, all the earlier ones are filed, and rule 10 has every cent filed.
- *What it did:* The preview through that day, the 129th, got 507 `over_memory`, "ask for less at a
  time". So did later days, and `POST /filings/US/USD` got 413 `over_memory`. There's no less to ask for,
  since `through` can't go back. Payments are still accepted, so their tax is withheld and can't be filed.
- A restart doesn't help, and nor does more memory. With `STET_MEMORY=8G`, of which 0.7 GB was in use,
  5,000 funds failed in the same way from the 513th day.

**2. One fund's batch of certificates holds up another fund's corrections and filing for minutes.**
- *Input:* Fund A has 20,000 payments in USD, and fund B has 1,000 in EUR. Each holds for one owner.
  Approve 20,000 of A's certificates, for owners who aren't on its statement, so that no money moves.
  That takes 12 s, and is within a day's quota. Then approve the certificate of B's owner.
- *Right answer:* B's 1,000 corrections are made in seconds. Without A's batch they took 6 s, of which 5
  are the delay that README.md gives.
- *What it did:* It made two a second, and had made 819 when the trial was stopped after seven minutes.
  All that time, `POST /filings/US/EUR`, which considers none of A's payments, got 409 `recheck_pending`.
  With 5,000 payments and 5,000 certificates for A, B waited 32 s.
- After the same batch, with nothing to correct, one core was still busy four minutes later. Meanwhile
  `GET /payments?limit=1000` took 1 to 3 s, and not under 0.01 s.

**3. A correction names a rate table that doesn't apply to its payment.**
- *Input:* The US table from 2026-01-01 has a default of 30%, and 15% for DE. Fund E holds for F, and F
  for FAY, who is in DE. All have certificates. Record 10,000 to E on 2026-01-15. Set a US table from
  2020-01-01, and within five seconds revoke E's certificate.
- *Right answer:* The 2020 table ends when the 2026 one begins, so it isn't for this payment's date
  (NOTES.md, on `causes`). It isn't among the causes, and F's are empty.
- *What it did:* F's item has `tax_change` 1,500, and its only cause is the 2020 table, so F is given a
  false reason to collect from FAY. Setting that table alone also made the payment `recheck_pending`,
  and got its filing refused with 409.

### For the owner to decide
These look deliberate, or no rule covers them, but each could hurt a user.
- **A fund's list doesn't tell it of a void.** It keeps the payment's corrections and gets no new item. A
  fund that only asks with `after` goes on refunding or collecting for a payment that was a mistake.
- **A fund may be told to collect, with no reason or the wrong one.** When the fund above lost its
  certificate, the only paper in `causes` was an unrelated certificate of the fund's own. A fund that
  only holds for other funds gets an item with no causes and no lines.
- **One fund can take away the relief of another's owners.** T held 1% for A and 99% for Z. A's new
  statement took the payment past 100,000 holdings, and Z, whose code is later, lost its owners' lines
  and their relief. A needs no consent from the funds that it names, and no analyst is warned.
- **A fund learns whether the funds above it have certificates.** Its line's `basis` went from
  `no_fund_certificate` to `no_owner_certificate` when the certificate above was approved. NOTES.md's
  list of what a fund may infer doesn't have this.
- **Payments stay in memory too,** once for each fund that they pass through, and README.md sizes only
  the papers. With 1 GB and 2,000 funds on each, filings got 503 at 3,000 payments, and writes got 507
  before 3,600.
- **A small fund waits for everyone else's lines.** One with a single owner on those 150 large payments
  waited 4 s for a page of 100 items, and up to 13 s with seven readers at once.
- **Rounding for each owner moves the total.** As NOTES.md says, $200 over 20,000 owners bore no tax at
  30%, and $2,200 bore $600 and not $660. The country is paid that much less.
