# Reviews

## 2027-01-07, of b68b59a

Three bugs were found. None gave a wrong amount, lost data or showed a fund another's owners.

### What was tried
All of it was through the built server.
- Twelve random histories against a separate model, with layers of funds, shared holders, ties, amounts
  from 1 to 10^15, revocations, new rates, voids, filings and kills while rechecks waited. Every
  breakdown, filing and fund's list agreed, and asking with `after` gave each item once.
- Strangers, other funds' agents and cursors, dismissed people, replaced invitations, repeated
  idempotency keys, and odd dates, numbers and names.
- Data that 09e7246 saved, with a recheck pending. Each fund's list was right after the upgrade.
- 150 corrections of 99,951 lines each, read by seven callers at once with 1 GB.
- Long histories of payments through many funds, and large batches of approvals (bugs 1 and 2).

### Bugs, worst first

**1. Once payments through many funds have piled up, a country can't be filed with again.**
- *Input:* Register 20,000 funds, and approve a statement of fund A that holds one unit for each. Record
  one US payment in USD to A for each day from 2020-01-01, and file after every tenth. After the 130th,
  file a day at a time.
- *Right answer:* The filing through 2020-05-08 has one entry, as the day before's did. The payments are
  within README.md's limits, all the earlier ones are filed, and rule 10 has every cent filed.
- *What it did:* The preview through that day, the 129th, got 507 `over_memory`, "ask for less at a
  time". So did later days, and `POST /filings/US/USD` got 413 `over_memory`. There's no less to ask for,
  since `through` can't go back. Payments are still accepted, so their tax is withheld and can't be filed.
- A restart doesn't help, and nor does more memory. With `STET_MEMORY=8G`, of which 0.7 GB was in use,
  5,000 funds failed in the same way from the 513th day.

**2. One fund's batch of certificates holds up another fund's corrections and filing for minutes.**
- *Input:* Fund A has 20,000 payments in USD, and fund B has 1,000 in EUR. Each holds for one owner.
  Approve 20,000 of A's certificates, for owners who aren't on its statement, so that no money moves.
  That takes 12 s, and is within a day's quota. Then approve the certificate of B's owner.
- *Right answer:* B's 1,000 corrections are made in seconds. Without A's batch they took 6 s, of which 5
  are the delay that README.md gives.
- *What it did:* It made two a second, and had made 819 when the trial was stopped after seven minutes.
  All that time, `POST /filings/US/EUR`, which considers none of A's payments, got 409 `recheck_pending`.
  With 5,000 payments and 5,000 certificates for A, B waited 32 s.
- After the same batch, with nothing to correct, one core was still busy four minutes later. Meanwhile
  `GET /payments?limit=1000` took 1 to 3 s, and not under 0.01 s.

**3. A correction names a rate table that doesn't apply to its payment.**
- *Input:* The US table from 2026-01-01 has a default of 30%, and 15% for DE. Fund E holds for F, and F
  for FAY, who is in DE. All have certificates. Record 10,000 to E on 2026-01-15. Set a US table from
  2020-01-01, and within five seconds revoke E's certificate.
- *Right answer:* The 2020 table ends when the 2026 one begins, so it isn't for this payment's date
  (NOTES.md, on `causes`). It isn't among the causes, and F's are empty.
- *What it did:* F's item has `tax_change` 1,500, and its only cause is the 2020 table, so F is given a
  false reason to collect from FAY. Setting that table alone also made the payment `recheck_pending`,
  and got its filing refused with 409.

### For the owner to decide
These look deliberate, or no rule covers them, but each could hurt a user.
- **A fund's list doesn't tell it of a void.** It keeps the payment's corrections and gets no new item. A
  fund that only asks with `after` goes on refunding or collecting for a payment that was a mistake.
- **A fund may be told to collect, with no reason or the wrong one.** When the fund above lost its
  certificate, the only paper in `causes` was an unrelated certificate of the fund's own. A fund that
  only holds for other funds gets an item with no causes and no lines.
- **One fund can take away the relief of another's owners.** T held 1% for A and 99% for Z. A's new
  statement took the payment past 100,000 holdings, and Z, whose code is later, lost its owners' lines
  and their relief. A needs no consent from the funds that it names, and no analyst is warned.
- **A fund learns whether the funds above it have certificates.** Its line's `basis` went from
  `no_fund_certificate` to `no_owner_certificate` when the certificate above was approved. NOTES.md's
  list of what a fund may infer doesn't have this.
- **Payments stay in memory too,** once for each fund that they pass through, and README.md sizes only
  the papers. With 1 GB and 2,000 funds on each, filings got 503 at 3,000 payments, and writes got 507
  before 3,600.
- **A small fund waits for everyone else's lines.** One with a single owner on those 150 large payments
  waited 4 s for a page of 100 items, and up to 13 s with seven readers at once.
- **Rounding for each owner moves the total.** As NOTES.md says, $200 over 20,000 owners bore no tax at
  30%, and $2,200 bore $600 and not $660. The country is paid that much less.

## 2027-01-08, of 5aefbd0

This looked where the review above didn't, and found two more bugs. Neither lost data, or gave a wrong
amount without `recheck_pending`. The code hasn't changed since that review, so its three are still open.

### What was tried
All of it was through the built server.
- The largest payments with a certificate for every owner, and with 99,950 different funds that are all
  replaced at once. Fifty of the first kind were rechecked while others wrote, and no write waited 1 s.
- The largest payments on a server that also holds other funds' papers (bug 1).
- The search for circles when funds have changed places over the years (bug 2).
- Three approvals racing to close a circle, and analysts racing to validate, approve, return and revoke
  one paper, 150 times each. A kill during 250 large corrections, which then each came once.
- Names that differ in case, six people joining with one code, a dismissed invitee, a new password,
  logging out before a kill, and a second admin.
- 13,500 mangled cursors over nine lists, odd values of `after`, odd paths and repeated JSON fields.
- A small store's journal and side files cut short, altered or removed, a second server on its folder,
  and that folder reached through a link. The server had all its data, or refused to start.
- README.md's example, which works as it's written.

### Bugs, worst first

**1. Long before memory is full, a large payment can't be corrected, and it stops the corrections behind it.**
- *Input:* Use `STET_MEMORY=1G`, a US default of 30%, and papers for 2026.
  1. Eleven funds form a chain, and the last holds for five funds of 19,990 owners each. Every code has
     20 characters, as in test/new_rate.stet. Record P1 to the first, in USD on 2026-01-15.
  2. Fund B holds for BOB alone. Record Q to B, for 10,000 EUR on 2026-02-01.
  3. Have 26 other funds each submit twelve statements of 20,000 such owners, which is within their
     quotas. Nobody reviews them. After a restart, the log says that 547 MB is in use.
  4. Replace the US table with a default of 35%.
- *Right answer:* Both payments are corrected, and Q's tax is 3,500. By rule 7, every payment that's
  recorded can be read and corrected. README.md asks for 1 GB, and warns only of writes at three quarters
  full and of several large reads at once. Q has one line, and shares no fund with P1.
- *What it did:* Three minutes later, and again after a restart, both had their old tax and
  `recheck_pending`. `POST /filings/US/EUR`, which considers Q alone, got 409 `recheck_pending`. Only the
  log said that the work was stuck. Writes were still accepted, even another payment as large as P1.
  With 2 GB, both were corrected within 15 s.
- It comes sooner if P1's owners have DE certificates, and their rate changes too. With 14 other funds
  (390 MB) the first new table stuck, and with eight (271 MB) the second did.
- Reading fails sooner too. With 16 other funds (345 MB) and no certificates, P1 was corrected. But
  `GET /corrections` and `GET /payments/P1/corrections?limit=1` got 503 on every try, from a lone caller
  just after a restart.

**2. With about a thousand statements below it, a statement is neither accepted nor returned as circular.**
- *Input:* Approve these 1,002 statements. Fund OLD holds for F0000 to F0999 in 2022, and for G0000 to
  G4999 from 2023 through 2026. Each F holds for HUB through 2026, F0000 from 2023-01-01 and each of the
  others from a day later than the one before. Then HUB submits that it holds for OLD, from 2022 through
  2026. Next, approve that G0000 holds for HUB in 2026, and submit HUB's statement again.
- *Right answer:* The first has no circle on any day, so it's `submitted`. The second is `returned`,
  naming OLD and 2026-01-01, since SPEC.md has circular statements returned for correction. README.md
  allows `over_cpu` only past a few hundred thousand statements.
- *What it did:* Both got 422 `over_cpu` after 2 s, on an idle machine, so HUB wasn't told of the circle.
  Sent apart for 2022 and for the other years, the first was accepted in 4 ms each.
- When OLD had 1,000 Gs, the statement was accepted and validated, but one approval in three got the 422.
- A revoked mistake does the same. TOP held for 6,000 funds that each held for HUB, from days spread over
  five years, and X's statement naming TOP had been revoked and replaced. Approving HUB's statement
  naming X got the 422, and with 8,000 funds so did submitting it.

### For the owner to decide
These look deliberate, or no rule covers them, but each could hurt a user.
- **An admin who leaves can't be dismissed.** Starting with another `ADMIN_NAME` adds a second admin, but
  `DELETE /people/:id` for the first is 404, and `GET /people` shows neither. The first one's old token
  could still set a country's default to 0%.
- **An `after` that isn't an id can read as "nothing new".** A fund with five corrections got 200 and no
  items for `after=null`, `after=2026-01-01`, and a page's `next` sent as `after`. One that asks that way
  each morning is never told of a correction, or of its mistake.
- **A fund can work out one owner's amount in the fund below.** When one of B's three owners had a
  certificate approved, A's item had a `tax_change` of -55,500 for B. From 30% to 15%, that gives the
  owner's 370,000, though not who it is. NOTES.md's list of what a fund may infer doesn't have this.
- **A certificate with `"owner":null` is the fund's own.** One in a person's name, once approved, certified
  a fund that had no certificate, and another of its owners got relief. The analysts' only signs are the
  name and that `owner` is missing.
- **Nothing shows what tax is still unfiled.** Payments in `UDS`, or dated 2062, were accepted and taxed.
  They're in no USD filing or preview, and no route lists the countries and currencies with tax to file.
- **A rate table's history is lost.** A table was set to 25% and then back to 30%. The two corrections
  have the same cause, which doesn't say who set the table, and `GET /rates` has only its last version.
