# Withholding Relief Review

A bank withholds tax from the dividends that it pays to funds. A fund may hold them for other funds, and
in the end for individual owners, who may be owed a reduced rate because of where they live. This HTTP
service follows each dividend down to those owners. It gives the reduced rate where the paperwork is
complete and the default rate elsewhere, corrects the tax when paperwork comes late, and works out what
to file with each country.

## How it works

1. **Funds submit *papers*.** A *statement* lists the funds and owners that a fund holds for, who are its
   *holders*. A *certificate* says where a fund or an owner resides. Each paper covers a period.
2. **One analyst validates each paper, and a second approves it.** A paper's *subject* is one fund's
   holders, or the residence of one fund or owner. Of the papers that were ever approved for a subject
   and a day, the last one submitted is *in force*, unless it has been revoked. So a fund corrects a
   paper by submitting another.
3. **An analyst records a payment.** The service makes its *breakdown*, which has a *line* for each owner
   at the end of each *branch* of funds. An owner gets the reduced rate for their own country only if
   they and every fund on their branch, including the one that was paid, have a certificate in force on
   the payment date.
4. **Late changes are corrected.** Approving or revoking a paper, or setting rates, starts a *recheck*.
   That's background work, which begins five seconds later and works out again each payment that the
   change bears on. Until it's reached, a payment shows `"recheck_pending":true`. If money has moved, the
   payment gets a *correction*, which cancels some of its lines and issues others.
5. **An analyst files the tax.** A *filing* is for one country and currency, and reports only what
   earlier filings haven't.

SPEC.md is the owner's brief. NOTES.md has the rules that must always hold, and some finer ones.

## Running it

Build the server, and start it with its first admin:

    stet build
    ADMIN_NAME=admin ADMIN_PASSWORD='a long password' tmp/main

It listens on `HOST` and `PORT` (127.0.0.1:8080), and keeps its data in the folder `DATA` (data/).

While it runs on a new folder, paste this into another terminal, which needs curl 7.82 or later. It pays
$100 to a fund, approves a late certificate for the fund's owner, and then previews and files the tax.

```sh
call() { curl -s -X "$2" "127.0.0.1:8080$3" -H "Authorization: Bearer $1" ${4:+--json} ${4:+"$4"}; echo; }
field() { grep -o "\"$1\":\"[^\"]*" | head -1 | cut -d'"' -f4; }
login() { curl -s 127.0.0.1:8080/login -d "name=$1&password=a+long+password" | field token; }
invite() {
  code=$(call "$admin" POST "$1" "{\"name\":\"$2\"}" | field code)
  curl -s 127.0.0.1:8080/join --json "{\"code\":\"$code\",\"password\":\"a long password\"}"
  login "$2"
}
accept() {
  id=$(call "$agent" POST "/funds/ALPHA/$1" "{\"from\":\"2026-01-01\",\"through\":\"2026-12-31\",$2}" | field id)
  call "$val" POST "/papers/$id/validate" | field status
  call "$abe" POST "/papers/$id/approve" | field status
}

# The admin sets up a fund, the US rates, two analysts and the fund's agent.
admin=$(login admin)
call "$admin" POST /funds '{"code":"ALPHA","name":"Alpha Global"}'
call "$admin" PUT /rates/US/2026-01-01 '{"default_percent":30,"reduced_percent":{"DE":15}}'
val=$(invite /analysts val) abe=$(invite /analysts abe) agent=$(invite /funds/ALPHA/agents alf)

# The fund holds for Ann. She has no certificate yet, so the payment has "tax":3000.
accept statements '"total_units":100,"owners":[{"code":"ANN","units":100}]'
accept certificates '"name":"Alpha Global","country":"LU","serial":"L-1"'
call "$val" POST /payments \
  '{"reference":"P1","fund":"ALPHA","date":"2026-02-15","country":"US","currency":"USD","gross":10000}'

# Her certificate comes late, and the recheck makes a correction with "tax_change":-1500.
accept certificates '"owner":"ANN","name":"Ann Adler","country":"DE","serial":"D-7"'
while call "$val" GET /payments/P1 | grep '"recheck_pending":true' >/dev/null; do sleep 1; done
call "$val" GET /payments/P1
call "$val" GET /corrections

# The preview shows "tax":1500. The analyst confirms that amount, and the filing has "due":1500.
call "$val" GET '/filings/US/USD/next?through=2026-02-28'
call "$val" POST /filings/US/USD '{"through":"2026-02-28","tax":1500}'
```

## The API

An *admin* keeps the people, the funds and the rates. An *analyst* reviews papers, records and voids
payments, and files. *The bank* is either of those. An *agent* works for one fund.

| Route | Who | Body, or what it gives |
|-|-|-|
| `POST /join`, `POST /login` | anyone | `code` or `name`, and `password`. A login gives a bearer `token` |
| `POST /logout`, `PUT /password` | signed in | For the second, `password` and `new_password` |
| `POST /analysts`, `POST /funds/:fund/agents` | admin | `name`. Gives the `code` to join with |
| `DELETE /people/:id` | admin | Dismisses someone. For oneself, or an admin who wasn't added earlier, it's 403 |
| `POST /funds` | admin | `code`, `name` |
| `PUT /rates/:country/:from` | admin | `default_percent`, and `reduced_percent` by country of residence. It applies until that country's next table |
| `GET /people`, `GET /funds`, `GET /rates` | the bank | A person's `position` is `admin`, `analyst` or `agent` |
| `POST /funds/:fund/statements` | its agent | `from`, `through`, `total_units`, and `funds` and `owners`, which are lists of `code` and `units` |
| `POST /funds/:fund/certificates` | its agent | `from`, `through`, `name`, `country`, `serial`, and `owner` unless it's the fund's own |
| `GET /funds/:fund/papers`, `…/papers/:id` | its agent, the bank | Only the second has a statement's holders |
| `GET /papers?status=` | the bank | `submitted` (the default), `validated`, `approved`, `returned` or `revoked` |
| `POST /papers/:id/validate`, `…/approve` | analyst | Gives the paper |
| `POST /papers/:id/return`, `…/revoke` | analyst | `reason`. Return a paper before its approval, and revoke it after |
| `POST /payments` | analyst | `reference`, `fund`, `date`, `country`, `currency`, `gross` |
| `POST /payments/:reference/void` | an analyst other than its recorder | `reason`. Gives the payment without `lines` |
| `GET /payments`, `GET /payments/:reference` | the bank | The second has the current breakdown's `lines` |
| `GET /corrections?after=ID`, `GET /payments/:reference/corrections` | the bank | Oldest first, each with the lines that it `canceled` and `issued` |
| `GET /funds/:fund/payments`, `…/payments/:reference` | its agent, the bank | The fund's current part: its own owners, and a total for each fund that it holds for |
| `GET /funds/:fund/corrections?after=ID` | its agent, the bank | Oldest first, each correction that changed the money in the fund's part |
| `GET /filings/:country/:currency/next?through=DATE` | the bank | The next filing, with `recheck_pending` in place of `filed`. It saves nothing |
| `POST /filings/:country/:currency` | analyst | `through`, and the `tax` that the preview showed. Gives the filing |
| `GET /filings/:country/:currency`, `…/:number` | the bank | Oldest first. Only the second has `entries` |
| `GET /healthz` | anyone | |

- Amounts are whole minor units, such as cents, up to 10^15. Percentages have up to four decimals.
  Codes and references are 1 to 20 capital letters, digits or hyphens. A period includes both its days.
- A list gives `items`, and `next` if there's more, which you pass as `?from=`. `?limit=` is up to 1,000.
- Send an `idempotency-key` header to retry a write safely.

### Returned papers
**Look at a paper's `status` after submitting, validating or approving it,** since the service may return
the paper with a 2xx. A paper that was returned or revoked is final, so the fund submits a new one.

- A circular statement is returned, and `rejected.circle` names the holder and the day.
- Validating or approving also returns a paper if a later one that was revoked would still decide one
  of its days. `rejected.revoked` has the first such day, `on`, and the revoked `paper`'s id. A statement
  that's circular too is returned as circular.

### A breakdown's lines
Each line's `basis` says why it has its rate. All but the first bear the default.

| `basis` | Meaning |
|-|-|
| `reduced` | The papers are complete, and the table has a rate for the owner's `residence` |
| `no_reduced_rate` | They're complete, but it has none |
| `no_owner_certificate`, `no_fund_certificate` | The owner, or a fund on the branch, has no certificate in force |
| `no_statement`, `unallocated` | The fund has no statement in force, or it leaves these units out |
| `too_many_branches` | The statement is past 12 layers, or past 100,000 holdings for this payment |

### A fund's corrections
A fund has an item for each correction that changed the gross amount or the tax of one of its holders,
or of its money that has no known owner. That includes one that put it on a payment or took it off, and
those of a payment that has since been voided. To get what's new, pass the last `id` as `after`.

| Field | Meaning |
|-|-|
| `id`, `payment`, `at` | As in the bank's list |
| `currency` | The payment's |
| `tax_change`, `net_change` | The changes in the fund's `total`. Their sum is the change in its gross |
| `canceled`, `issued` | The fund's own lines, as its part shows them. Each one's `basis` says why it has its rate |
| `funds` | By code, the `gross_change`, `tax_change` and `net_change` of each fund that it holds for, and nothing of their lines. It has only those that changed, and is left out if none did |
| `causes` | The bank's causes that are rate tables or the fund's own papers, so it may be empty |

### Voiding
A payment's terms can't be changed, so a mistaken one is voided, and recorded under a new reference. A
void payment keeps its amounts, lines and corrections as they stood, even if a recheck was pending. It's
never corrected again, never shows `recheck_pending`, and its reference stays taken.

It has `"void":true` wherever it's shown. Only under `/payments` does it also have `voided`, with `by`,
`at` and `reason`, since under `/funds` the bank sees just what the fund sees. A recorder who tries to
void their own payment gets 403 `same_analyst`, and once it's void every analyst gets 409 `wrong_status`.

### Filings
A filing considers one country's payments in one currency that are dated up to its `through`. It has an
entry for just those whose gross or tax differs from what was already filed for them, with a void payment
counting as zero. So there's none for a payment that's voided before it's filed, or for corrections that
leave the tax as it was filed. An entry has `payment`, `date`, those differences as `gross` and `tax`,
and a `kind`. Entries go by date, and then by reference.

| `kind` | Meaning |
|-|-|
| `new` | It was never filed |
| `late` | The same, but it's dated on or before the previous filing's `through` |
| `correction` | It was filed, and its tax has changed |
| `void` | It was filed, and has since been voided |

- A filing has `country`, `currency`, `number`, `through`, `filed`, `entries`, and their totals `gross`
  and `tax`. Totals are JSON numbers with every digit, and may be negative or past 10^15, so read them as
  integers of any size, not as floats. You may send `tax` in quotes.
- `credit_before` is the previous filing's `credit_after`. Any `tax` over it is `due`, and any credit
  that's left is `credit_after`. **Pay the country `due`,** not `tax`.
- The refusals come in this order, and the first two apply to previews too: 400 if `through` is after
  today (UTC), 409 `out_of_order` if it's before the previous filing's, 409 `recheck_pending` if a
  payment that it considers shows that, and 409 `changed` if `tax` isn't the filing's.

## Limits and surprises

**Papers and rates**
- A certificate that's sent with `"owner":null` is the fund's own, just as if `owner` were left out. It
  certifies the fund even if it's in a person's name, so analysts should look for a missing `owner`.
- A statement has at most 20,000 holders. A fund may submit 500 statements and 50,000 certificates a day
  (UTC), and that day's statements may list 250,000 holders in all, even those that are returned. Past
  any of those three, a paper gets 429 `over_quota`, isn't saved and doesn't count.
- The search for a circle reads every approved statement of the funds below. Past a few hundred
  thousand of those, a statement may be refused with 422 `over_cpu`. That can come at about a thousand,
  if funds have changed places over the years, or at some thousands after a revoked mistake.
- A rate table that's replaced isn't kept. `GET /rates` has only the last version, and a correction's
  `causes` names a table by its country and first day, without saying which version or who set it.

**Payments**
- A payment follows up to 12 layers and 100,000 holdings. Each holder on a statement counts once for
  each branch that reaches that statement.
- Past 100,000 holdings, one fund's statement can cost another fund's owners their relief, and no analyst
  is warned. Funds are followed depth first, in the order of their codes, so it's the statements that
  come later which get `too_many_branches`.
- Tax is rounded for each owner on each branch, to the nearest minor unit, with a half going up. So the
  total can differ from the rate on the whole dividend. At 30% over 20,000 equal owners, $200 bears no
  tax, and $2,200 bears $600 and not $660.
- A payment may be dated in the future. It's worked out at once and corrected like any other, but it
  can't be filed before its date.
- Of a payment's first breakdown, only the total tax is kept, as `first_tax`. Its amounts can be worked
  back from the current lines and the corrections.

**Corrections**
- `after` isn't checked, so a value that isn't an id can look like nothing new. For example, `after=null`
  gives 200 and no items, while `after=` and `after=0` give them all.
- A fund's list of corrections gets no item when a payment is voided. The fund has to look for
  `"void":true` in its list of payments.
- Nor does it get one when the same money reaches the same holders by other branches. The fund's lines
  may then be split in another way, so it should book corrections by holder, and not by line.
- A fund that a correction takes off a payment gets 404 for that payment, but keeps its corrections.
- A page of large items may end before `limit`, so go by `next`.
- Each of a fund's items is made from the whole correction, which takes about 40 ms for the largest. A
  request has 30 s, so keep the default `limit` if there are hundreds of those.

**Filings**
- Nothing lists the countries and currencies with tax to file, so the bank has to keep track of them.
  Any two capital letters are a country and any three a currency, and can be filed even with no payments.
  So a payment that's mistyped as `UDS` is taxed, and is in no USD filing.
- A filing of much over 400,000 entries may need more than 1 GB of memory.
- Other writes wait while a filing is made. That took 0.1 s for 50,000 entries, and 1.2 s for 400,000.
- A reply over 1 MiB, which is about 12,000 entries, isn't kept for its `idempotency-key`. A retry then
  gets 409 `already_done`, and the filing can be read by its number.

## Looking after the server

### Memory
Give the server at least 1 GB (`STET_MEMORY`). Papers and payments stay in memory for good, and a fund
needs no analyst's say to store papers, up to its quotas.

- One fund's full day takes about 75 MB: 17 MB for its statements, and the rest for 50,000 certificates
  with the longest names. A payment takes about 600 bytes, and 115 more for each fund on it. So 1 GB
  holds 700,000 small payments, or 150 that each pass through 20,000 funds.
- The largest correction is 93 MB of JSON, and takes about 200 MB to make or to send, or up to 370 MB if
  it's about 200,000 funds. If several are read at once and memory runs short, those reads get 503 or
  507, and can be tried again.
- **New payments and every fund's new papers get 507 once they'd use the room that's kept for that,**
  until the server is given more. With 1 GB, that's when half is in use. In general it's three quarters
  of the limit, less 256 MB, and less 1 KB for each registered fund up to 200,000. Below 1 GB, the room
  shrinks in proportion.
- What's still to come counts as in use: 256 bytes for each paper that awaits review, and 32 for each
  holder submitted since the last start. A large correction counts too, while it's being made or sent.
- Approving a statement that lists funds gets 507 too, if adding them to the payments that it bears on
  would take over 32 MB of that room. It stays `validated`, and can be returned. Where that's close,
  other writes may wait some seconds while the funds are counted.
- Other writes go on until memory is three quarters full.

Three cases can need more memory than is kept for them. If corrections stall or a filing gets 507, restart
the server with more.

- A late statement is approved, and new papers or payments take the room for its funds before the
  rechecks have added them.
- A change brings many payments back within 100,000 holdings, so that they reach funds which they had
  stopped short of.
- A filing is very large. It takes about 550 bytes for each entry, though none for the payments already
  filed or the funds that they pass through. With 1 GB and 700,000 payments, a filing of 400,000 entries
  worked, and one of 700,000 didn't. Filing through an earlier date first also helps, unless that many
  share one date.

### Replacing an admin
1. Restart the server with an `ADMIN_NAME` that nobody has had, and that admin's `ADMIN_PASSWORD`. If
   the password is too weak, the server logs a warning and starts without them.
2. Sign in as the new admin, find the former one in `GET /people`, and `DELETE /people/:id`.

The former admin's tokens and password then stop working, and starting with their name doesn't bring
them back. What they set up stays, and so do the people whom they invited, so look through those too.

### Data from earlier versions
The server opens what earlier versions saved, but the proofs below don't cover that data, and nothing
checks it. Take a backup first, since an earlier version may not open the data again.

- The first start may have to index the corrections by fund, at about 40 ms for each of the largest.
- A store that was filled past the point where papers now get 507 opens, but may need more memory for
  its largest corrections.
- Rechecks that were waiting or partway go on. A rate table's may still cover the days of later tables.
- A payment that was cut short by the earlier limit of 20,000 holdings stays so until its next recheck.
  It's filed as it stands, and a later filing has the correction.
- Admins who were added before one could dismiss another count as added together, and it takes a newer
  one to dismiss any of them.

## What's proved, and what's only tested

`stet prove` checks the proofs, which hold for every input, and `stet test --scripts` runs the tests.

The proofs take the store library on trust. They don't promise that a request succeeds: it may panic,
which saves nothing, or run out of time or memory. They're about what's worked out and saved. How a
reply shows that is only tested, unless a rule below says what's shown.

**Proved of each breakdown,** as it's worked out and saved (src/entitlement.stet):
- Its tax and net amounts add up exactly to the dividend.
- A line has a reduced rate only if the statements in force lead from the paid fund to its owner, and
  the owner and every fund on the way have a certificate in force. The rate is the one for the country
  on the owner's certificate, in the latest table that had begun by the payment date. Every other line
  has that table's default, and none has more.
- A line that names an owner has the default only if the table has no rate for their country, or one
  of those certificates isn't in force.
- Each line's tax is its rate, to the nearest minor unit.
- Wherever a fund's amount is split, every holder on its statement is on a line, and no owner has two
  lines on one branch. At each layer, a share is less than a minor unit from the exact one. Who gets
  a cent that's left over is only tested.
- A fund's amount is left unsplit only if it has no statement in force, is past 12 layers, or the
  payment has over 100,000 holdings. In that last case, which statements are left is only tested.

**Proved of every route and job,** starting from an empty store:
- Two different accounts have signed each approved paper (src/paper.stet).
- Unless a payment is void or shows `recheck_pending`, its lines have the right holders, shares, rates
  and tax for the papers and tables as they are now. `GET /payments/:reference` shows those
  (src/freshness.stet). This rests on one rule that's only checked at run time: a recheck doesn't end
  before it has reached each of its payments. That a recheck does end is only tested, and so is that a
  fund which was left as `too_many_branches` is split once there's room.
- Just after a filing is saved, each payment that it considers has entries, over all filings, that add
  up to its gross and its tax, or to zero if it's void (src/tax_account.stet). None of them has a
  recheck pending, so by the rule above, that's the tax that the papers and rates then give. A filing
  moves no other payment's amounts, and its totals are its entries' sums.
- A saved filing and its entries never change. For each country and currency, all that was `due`, less
  the last `credit_after`, is all the tax filed. Neither is negative, and in each filing one is 0.
- Voiding changes nothing else about a payment. From then on its row and its lines never change, and
  it gets no correction.
- A correction cancels only lines of the breakdown before it, and issues only lines of the one after.
  The first breakdown with its corrections gives each owner's current gross amount and tax, on each
  branch (src/ledger.stet). No correction is rewritten or removed.
- In a fund's list of corrections, each item's `tax_change` and `net_change` are just how much that
  correction changed the fund's `total` (src/routes/fund_corrections.stet). Which corrections are
  listed is only tested, and so are an item's lines and `funds`.
- On no day do the statements in force make a fund its own owner (src/ownership.stet). The search for
  circles misses none and invents none, and the holder and day that it names are on the circle.
- When a paper is approved, each of its days then has a paper in force on its subject. The search for
  a revoked paper in the way misses none and invents none. It names the first such day, and that paper
  (src/gaps.stet).
- No paper or payment is removed. What a fund submitted, its signatures and a payment's terms never
  change, and a paper that was returned or revoked is final.
- Only an admin registers a fund or sets rates. A table's recheck is for just the days that it applies
  to when it's set, so it makes no other payment pending. That `causes` goes by those days is only tested.

**Proved of what a fund reads** (src/privacy.stet), trusting each route to pass the caller's own fund:
- It's shown only its own papers: in its list of them, when it asks for one, and among a correction's
  `causes`.
- Its part of a payment has nothing from another fund's papers but their effects. Those show in its
  amounts, its lines' `basis` and `recheck_pending`, so it can tell if a fund above has no certificate.
- In a payment or a correction, it's never shown the owner, rate or basis of another fund's line. The
  rest is only tested: that it sees one total for each fund that it holds for, and not each owner's
  amount, and that no other fund on the branch is named.
- When it asks for one payment, the reply is the same whoever voided it, when or why.

**Checked on every change,** which is refused otherwise (src/invariants.stet): only a fund's agent
submits its papers, only analysts sign them, record payments or file, only a second analyst voids a
payment, and only an admin gives a position. A fund's statements list at most 250,000 holders a day. A
recheck passes no payment that still needs it. A payment's tax is its first tax plus its corrections,
and a correction issues as much as it cancels. A filing's `through` is never before the previous one's.

**Only tested:**
- The server is compared with a plain model, and run with races, crashes and disk faults in simulation.
  That tests that valid requests are accepted and saved as they were sent, that rechecks finish, and that
  a filing has just the right entries, with their kinds, dates and order. It also tests that a fund's
  list has just its own corrections, with each holder's change, and that asking with `after` gives each
  of them once, unchanged.
- Examples and the access test cover who may call each route, the totals that a fund sees for other
  funds, the order of a filing's refusals, and the JSON. They also show that a circle is reported on its
  first day, and that other payments' rechecks don't hold up a filing.
- Restarts and racing dismissals test that an admin can dismiss just the earlier ones, who can then do
  nothing, and that one admin always remains.
- Random statements test that the funds which an approval is expected to add are those that it does add.
  Random corrections test that a fund has an item just when the money of one of its holders changed.
- Rechecks are run in random orders, to test that a correction's `causes` has the papers that moved its
  money.
- Long histories with many funds test that a breakdown, and the searches for a circle and for a revoked
  paper, take time in proportion to the papers, and that waiting rechecks don't slow a filing. They also
  test that rechecks take time for their papers plus their payments, and that a filing's memory doesn't
  grow with its payments' funds, or with those that were filed.
- The server is run in two worlds that differ in one fund's owners, or in why a payment was voided. Other
  funds have to be sent the same bytes by every route, including writes and refusals. That leaves out
  `/filings`, where a fund is only ever refused. Timing isn't compared, and NOTES.md says what a fund can
  infer.
- The scripts in test/ run the built server with 1 GB of memory. They show that the largest payments can
  be recorded, corrected and read, that one agent's 500 largest statements don't stop anyone else's
  writes, and that 50,000 payments are filed once by two analysts at the same time, even with totals past
  64 bits. They also show that 140 payments through 20,000 funds are filed, day by day or all at once,
  and that two funds are up to date within a minute of 20,000 approvals for one with 20,000 payments.
- Other scripts fill the memory until the server refuses. The largest payment then still has to be
  corrected, and shown to the bank and the funds. The amounts of room are measured, and not proved. To
  try every shape and filling, build slow/full_memory.stet, and run it in an empty folder with `PROGRAM`,
  `PORT` and `URL` set to the built server, a free port and its address.
