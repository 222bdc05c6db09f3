# Withholding Relief Review

An HTTP service that reviews claims for reduced withholding tax through layers of funds. Funds submit
ownership statements and residence certificates. One analyst validates each, and a second approves it.
The service follows each dividend down to its individual owners, gives the reduced rate where the
papers are complete and the default elsewhere, and corrects earlier payments when late papers are
approved. NOTES.md has the decisions that SPEC.md left open.

## Running it

    stet build
    ADMIN_NAME=admin ADMIN_PASSWORD='a long password' tmp/main

It listens on `HOST` and `PORT` (127.0.0.1:8080), and keeps its data in the folder `DATA` (data/).
This pays $100 to a fund, and then approves a late certificate for its owner:

```sh
call() { curl -s -X "$2" "127.0.0.1:8080$3" -H "Authorization: Bearer $1" ${4:+--json "$4"}; echo; }
field() { grep -o "\"$1\":\"[^\"]*" | head -1 | cut -d'"' -f4; }
login() { curl -s 127.0.0.1:8080/login -d "name=$1&password=a+long+password" | field token; }
invite() {
  code=$(call "$admin" POST "$1" "{\"name\":\"$2\"}" | field code)
  curl -s 127.0.0.1:8080/join --json "{\"code\":\"$code\",\"password\":\"a long password\"}"
  login "$2"
}
accept() {
  id=$(call "$agent" POST "/funds/ALPHA/$1" "{\"from\":\"2027-01-01\",\"through\":\"2027-12-31\",$2}" | field id)
  call "$val" POST "/papers/$id/validate" | field status
  call "$abe" POST "/papers/$id/approve" | field status
}

admin=$(login admin)
call "$admin" POST /funds '{"code":"ALPHA","name":"Alpha Global"}'
call "$admin" PUT /rates/US/2027-01-01 '{"default_percent":30,"reduced_percent":{"DE":15}}'
val=$(invite /analysts val) abe=$(invite /analysts abe) agent=$(invite /funds/ALPHA/agents alf)

accept statements '"total_units":100,"owners":[{"code":"ANN","units":100}]'
accept certificates '"name":"Alpha Global","country":"LU","serial":"L-1"'
call "$val" POST /payments \
  '{"reference":"P1","fund":"ALPHA","date":"2027-02-15","country":"US","currency":"USD","gross":10000}'

accept certificates '"owner":"ANN","name":"Ann Adler","country":"DE","serial":"D-7"'
sleep 6
call "$val" GET /payments/P1   # "tax":1500, "first_tax":3000
call "$val" GET /corrections   # "tax_change":-1500
```

## The API

An *admin* keeps the people, the funds and the rates. An *analyst* reviews papers and records payments.
*The bank* is either of those. An *agent* works for one fund.

| Route | Who | Body, or what it gives |
|-|-|-|
| `POST /join`, `POST /login` | anyone | `code` or `name`, and `password`. A login gives a bearer `token` |
| `POST /logout`, `PUT /password` | signed in | For the second, `password` and `new_password` |
| `POST /analysts`, `POST /funds/:fund/agents` | admin | `name`. Gives the `code` to join with |
| `DELETE /people/:id` | admin | Dismisses someone |
| `POST /funds` | admin | `code`, `name` |
| `PUT /rates/:country/:from` | admin | `default_percent`, and `reduced_percent` by country of residence. It applies until that country's next table |
| `GET /people`, `GET /funds`, `GET /rates` | the bank | |
| `POST /funds/:fund/statements` | its agent | `from`, `through`, `total_units`, and `funds` and `owners`, which are lists of `code` and `units` |
| `POST /funds/:fund/certificates` | its agent | `from`, `through`, `name`, `country`, `serial`, and `owner` unless it's the fund's own |
| `GET /funds/:fund/papers`, `…/papers/:id` | its agent, the bank | Only the second has a statement's holders |
| `GET /papers?status=` | the bank | `submitted` (the default), `validated`, `approved`, `returned` or `revoked` |
| `POST /papers/:id/validate`, `…/approve` | analyst | Gives the paper |
| `POST /papers/:id/return`, `…/revoke` | analyst | `reason`. Return a paper before its approval, and revoke it after |
| `POST /payments` | analyst | `reference`, `fund`, `date`, `country`, `currency`, `gross` |
| `GET /payments`, `GET /payments/:reference` | the bank | The second has the current breakdown's `lines` |
| `GET /corrections?after=ID`, `GET /payments/:reference/corrections` | the bank | Oldest first, each with the lines that it `canceled` and `issued` |
| `GET /funds/:fund/payments`, `…/payments/:reference` | its agent, the bank | The fund's current part: its own owners, and a total for each fund that it holds for |
| `GET /healthz` | anyone | |

- Amounts are whole minor units, such as cents, up to 10^15. Percentages have up to four decimals.
  Codes and references are 1 to 20 capital letters, digits or hyphens. A period includes both its days.
- A list gives `items`, and `next` if there's more, which you pass as `?from=`. `?limit=` is up to 1,000.
  Send an `idempotency-key` header to retry a write safely.
- **Look at a paper's `status` after submitting, validating or approving it.** A circular statement
  comes back with a 2xx, as `returned`, and `rejected.circle` names the holder and the day.
- Approving or revoking a paper, or setting rates, corrects the payments that it bears on in the
  background, starting five seconds later. Until then they show `"recheck_pending":true`.
- A statement has at most 20,000 holders. A fund may submit 500 statements and 50,000 certificates a day.

Each line's `basis` says why it has its rate. All but the first bear the default.

| `basis` | Meaning |
|-|-|
| `reduced` | The papers are complete, and the table has a rate for the owner's `residence` |
| `no_reduced_rate` | They're complete, but it has none |
| `no_owner_certificate`, `no_fund_certificate` | The owner, or a fund on the branch, has no certificate in force |
| `no_statement`, `unallocated` | The fund has no statement in force, or it leaves these units out |
| `too_many_branches` | The statement is past 12 layers, or past 20,000 holdings for this payment |

## How it's checked

**Proved,** of each breakdown as it's worked out, taking the store library on trust:
- Its tax and net amounts add up exactly to the dividend.
- A line has a reduced rate only if statements lead from the paid fund to its owner, and the owner and
  every fund on the way have a certificate. All of those papers are valid on the payment date, were
  signed by two different accounts and aren't revoked. The rate is the table's for the certified
  country. Every other line has the default, and none has more.
- A line that names an owner has the default only if the table has no rate for their country, or one
  of those certificates is missing or has a revoked one on that day.
- Each line's tax is its rate, to the nearest minor unit.

**Checked on every change,** which is refused otherwise: only a fund's agent submits its papers, only
analysts sign them, and neither a paper nor a signature is rewritten. A circular statement isn't
approved. A saved breakdown adds up to its dividend, a payment's tax is its first tax plus its
corrections, and a correction is never rewritten.

**Only tested,** mostly against a plain model, with races, crashes and disk faults in simulation:
which of several papers or rate tables applies, that each holder gets their own share, finding circles,
that a late paper reaches every payment that it bears on, the lines of a correction, who may see what,
and the JSON. test/run.stet takes the largest payment through the built server.
