// These tests break each rule on purpose. The routes never do, so nothing else
// would notice if a rule were weakened.
import ./samples { certificate, day, days, paid_on, signed, statement, submitted, validated }
import ./rates { Rates }
import ./recheck { Place, Stage, Sweep }
import ./state { Fund }
import ./terms { Period }
import ./breakdown { Dividend, Line }
import ./correction { Cause, Correction, PaperCause, RatesCause }
import ./filing { Entry, Filing, Totals }
import ./packing { pack }
import ./payment { Payment, Voiding }
import ./paper { Circle, Decision }

fn bank() -> State {
  var state = State {}
  state.funds.put("ALPHA", Fund { name: "Alpha" })
  state.positions.put("ann", :agent("ALPHA"))
  state.papers.put("new", submitted("ALPHA", certificate("ANN", "DE")))
  state.papers.put("validated", validated("ALPHA", certificate("ANN", "DE")))
  state.papers.put("circular", validated("ALPHA", statement([("ALPHA", 1)])))
  state.papers.put("returned", submitted("ALPHA", statement([("ALPHA", 1)])))
  _ = state.papers.update("returned", paper => paper.return_as_circular(Circle {
    holder: "ALPHA",
    on: day(0),
  }))

  state.rates.put(("US", day(0)), Rates { default: 30, reduced: Map() })
  pay(edit state, "P1", "val", [line(100, 30)])
  pay(edit state, "P3", "val", [line(100, 30)])
  state.corrections.put("1", corrected([line(100, 30)]))
  pay(edit state, "VOID", "val", [line(100, 30)])
  void(edit state, "VOID", "abe")
  file(edit state, 1, "val", through: 1, credit_before: 0)

  // Rechecks 1 and 2 have yet to reach any payment.
  recheck.schedule(edit state, paper_of("ALPHA"), days(0, 0), Moment.epoch())
  recheck.schedule(edit state, rates_of("US"), days(0, 0), Moment.epoch())
  for analyst in ["val", "abe"] { state.positions.put(analyst, :analyst) }
  state
}

// Returns the rule that stops this user from making this edit to `bank()`, if one does.
fn broken_rule(user_id: Str, make_edit: fn(edit State)) -> Text? {
  rule_broken_from(bank(), user_id, make_edit)
}

fn rule_broken_from(before: State, user_id: Str, make_edit: fn(edit State)) -> Text? {
  role = if user_id == "admin" { admin_role } else { 0 }
  var after = copy before, tx = saved_state.fake_tx(user_id, Moment.epoch(), role)
  make_edit(edit after)
  saved_state.run_rules(before, after, edit tx)
  tx.broken_rule.map(rule => "{rule.text()}")
}

fn paper_of(fund: Str) -> Cause { :paper(PaperCause { fund, id: "new" }) }
fn rates_of(country: Str) -> Cause { :rates(RatesCause { country, from: day(0) }) }

// This first schedules the recheck that the edit calls for, so that the lack of one can't hide a
// rule that has been weakened.
fn is_allowed(user_id: Str, make_edit: fn(edit State)) -> Bool {
  broken_rule(user_id, state => {
    if user_id == "admin" {
      recheck.schedule(edit state, rates_of("US"), Period.starting(day(0)), Moment.epoch())
    } else {
      recheck.schedule(edit state, paper_of("ALPHA"), days(0, 364), Moment.epoch())
    }

    make_edit(edit state)
  }) is none
}

test "an admin registers a fund, and it stays" {
  expect is_allowed("admin", state => state.funds.put("BETA", Fund { name: "Beta" }))
  expect not is_allowed("ann", state => state.funds.put("BETA", Fund { name: "Beta" }))
  expect not is_allowed("admin", state => state.funds.remove("ALPHA"))
}

test "an admin gives someone else a position, and it stays" {
  expect is_allowed("admin", state => state.positions.put("bo", :analyst))
  expect not is_allowed("ann", state => state.positions.put("bo", :analyst))
  expect not is_allowed("admin", state => state.positions.put("admin", :analyst))
  expect not is_allowed("admin", state => state.positions.put("ann", :analyst))
}

test "only a fund's agent submits its papers" {
  content = certificate(none, "LU")
  expect is_allowed("ann", state => state.papers.put("2", submitted("ALPHA", content)))
  expect not is_allowed("ann", state => state.papers.put("2", submitted("BETA", content)))
  expect not is_allowed("admin", state => state.papers.put("2", submitted("ALPHA", content)))
}

// ALPHA's two statements in `bank()` have a holder each.
test "a fund's statements list at most 250,000 holders a day" {
  codes = List.filled_by(20_000, i => "N{i}")
  held = codes.map(code => (code[..], 1))
  full = submitted("ALPHA", statement([], held, total_units: 20_000))
  (funds, owners) = each((0, 9_998), (0, 9_999), (1, 9_998))
  last = statement(held[..funds], held[..owners], total_units: 20_000)
  broken = broken_rule("ann", state => {
    for i in 0..12 { state.papers.put("full {i}", full) }
    state.papers.put("last", submitted("ALPHA", last))
  })

  expect broken
    == if funds + owners == 9_998 {
      none
    } else {
      "a fund's statements list at most 250,000 holders a day"
    }
}

test "what was submitted never changes" {
  other = submitted("ALPHA", certificate("ANN", "FR"))
  expect not is_allowed("ann", state => state.papers.put("new", other))
  expect not is_allowed("ann", state => state.papers.remove("new"))
}

fn sign(edit state: State, id: Str, decision: Decision, name: Str) {
  _ = state.papers.update(id, paper => paper.decide(decision, signed(name)))
}

test "only an analyst signs, in their own name and for good" {
  for (id, decision) in [
    ("new", Decision.validate),
    ("validated", :approve),
    ("new", :send_back("No stamp")),
  ] {
    expect is_allowed("abe", state => sign(edit state, id, decision, "abe"))
    expect not is_allowed("val", state => sign(edit state, id, decision, "abe"))
    expect not is_allowed("ann", state => sign(edit state, id, decision, "ann"))
  }

  unsigned = submitted("ALPHA", certificate("ANN", "DE"))
  expect not is_allowed("val", state => state.papers.put("validated", unsigned))
}

test "a signature is never changed or removed" {
  var signed_again = submitted("ALPHA", certificate("ANN", "DE"))
  signed_again.decide(:validate, signed("abe"))
  expect broken_rule("abe", state => state.papers.put("validated", signed_again))
    == "a signature is never changed or removed"
}

test "a paper that was returned or revoked is final" {
  reopened = submitted("ALPHA", statement([("ALPHA", 1)]))
  expect not is_allowed("val", state => state.papers.put("returned", reopened))
}

test "a circular statement isn't approved" {
  expect not is_allowed("abe", state => sign(edit state, "circular", :approve, "abe"))
}

test "only an admin sets rates, and no table is removed" {
  key = ("US", day(0))
  free = Rates { default: 0, reduced: Map() }
  expect is_allowed("admin", state => state.rates.put(key, free))
  expect not is_allowed("val", state => state.rates.put(key, free))
  expect not is_allowed("admin", state => state.rates.remove(key))
}

fn line(gross: Int, tax: Int) -> Line {
  Line { branch: ["ALPHA"], owner: none, gross, percent: 30, tax, basis: :no_statement }
}

// Saves a payment of 100 with a tax of 30, whatever the lines say.
fn pay(edit state: State, reference: Str, by: Str, lines: [Line]) {
  dividend = Dividend { fund: "ALPHA", date: day(0), gross: 100 }
  state.payments.put(reference, Payment {
    dividend,
    country: "US",
    currency: "USD",
    recorded: signed(by),
    first_tax: 30,
    tax: 30,
    funds: Set.of(["ALPHA"]),
    revision: state.revision,
  })

  state.breakdowns.put(reference, pack(lines))
}

fn mark_current(edit state: State, reference: Str) {
  revision = state.revision
  _ = state.payments.update(reference, paid => paid.revision = revision)
}

test "an analyst records a payment, and its terms never change" {
  expect is_allowed("val", state => pay(edit state, "P2", "val", [line(100, 30)]))
  expect not is_allowed("abe", state => pay(edit state, "P2", "val", [line(100, 30)]))
  expect not is_allowed("ann", state => pay(edit state, "P2", "ann", [line(100, 30)]))
  expect not is_allowed("val", state => {
    mark_current(edit state, "P1")
    _ = state.payments.update("P1", paid => paid.dividend.date = day(1))
  })
}

test "tax and net amounts add up to the dividend" {
  expect not is_allowed("val", state => pay(edit state, "P2", "val", [line(99, 30)]))
  expect not is_allowed("val", state => pay(edit state, "P2", "val", [line(100, 29)]))
  expect not is_allowed("val", state => state.breakdowns.remove("P1"))
}

fn void(edit state: State, reference: Str, by: Str) {
  _ = state.payments.update(reference, paid => {
    paid.voided = Voiding { by, at: Moment.epoch(), reason: "Paid twice" }
  })
}

test "only a second analyst voids a payment, in their own name" {
  expect broken_rule("abe", state => void(edit state, "P1", "abe")) is none
  for (user_id, name) in [("val", "val"), ("val", "abe"), ("abe", "cy"), ("ann", "ann")] {
    expect broken_rule(user_id, state => void(edit state, "P1", name))
      == "only a second analyst voids a payment, in their own name"
  }
}

test "a void payment never changes, even as it's voided" {
  reference = each("VOID", "P1")
  change = each("revision", "funds", "lines", "correction")
  broken = broken_rule("abe", state => {
    void(edit state, reference, "abe")
    match change {
      "revision" => mark_current(edit state, reference)
      "funds" => _ = state.payments.update(reference, paid => paid.funds.add("BETA"))
      "lines" => state.breakdowns.put(reference, pack([line(60, 18), line(40, 12)]))
      else =>
        state.corrections.put("2", Correction { ..corrected([line(100, 30)]), payment: reference })
    }
  })

  expect broken == "a void payment never changes"
}

test "voiding is final" {
  voided = each<Voiding?>(none, Voiding { by: "abe", at: Moment.epoch(), reason: "Another" })
  expect broken_rule("abe", state => {
    _ = state.payments.update("VOID", paid => paid.voided = voided)
  }) == "a void payment never changes"
}

test "a change to the evidence schedules a recheck" {
  rule = "a change to the evidence schedules a recheck"
  expect broken_rule("abe", state => sign(edit state, "validated", :approve, "abe")) == rule
  free = Rates { default: 0, reduced: Map() }
  expect broken_rule("admin", state => state.rates.put(("US", day(0)), free)) == rule
  expect broken_rule("abe", state => sign(edit state, "new", :validate, "abe")) is none
}

test "a paper's recheck is for its own fund and all of its days" {
  (cause, period, is_right) = each(
    (paper_of("ALPHA"), days(0, 364), true),
    (paper_of("BETA"), days(0, 364), false),
    (paper_of("ALPHA"), days(1, 364), false),
    (paper_of("ALPHA"), days(0, 363), false),
    (rates_of("US"), days(0, 364), false),
  )
  broken = broken_rule("abe", state => {
    sign(edit state, "validated", :approve, "abe")
    recheck.schedule(edit state, cause, period, Moment.epoch())
  })

  expect broken == if is_right { none } else { "a change to the evidence schedules a recheck" }
}

test "a rate table's recheck is for its own country, from its first day on" {
  (cause, period, is_right) = each(
    (rates_of("US"), Period.starting(day(0)), true),
    (rates_of("CH"), Period.starting(day(0)), false),
    (rates_of("US"), Period.starting(day(1)), false),
    (rates_of("US"), days(0, 364), false),
    (paper_of("ALPHA"), Period.starting(day(0)), false),
  )
  broken = broken_rule("admin", state => {
    state.rates.put(("US", day(0)), Rates { default: 0, reduced: Map() })
    recheck.schedule(edit state, cause, period, Moment.epoch())
  })

  expect broken == if is_right { none } else { "a change to the evidence schedules a recheck" }
}

test "a rate table's recheck ends where the next table begins" {
  last = each(-2, -1, 0)
  broken = broken_rule("admin", state => {
    state.rates.put(("US", day(-9)), Rates { default: 0, reduced: Map() })
    recheck.schedule(edit state, rates_of("US"), days(-9, last), Moment.epoch())
  })

  expect broken == if last == -1 { none } else { "a change to the evidence schedules a recheck" }
}

test "a payment is saved with the latest revision" {
  revision = each(1, 3)
  expect broken_rule("", state => {
    _ = state.payments.update("P1", paid => paid.revision = revision)
  }) == "a payment is saved with the latest revision"
}

const skipping_rule = "a recheck passes no payment that still needs it"

fn set_stage(edit state: State, key: Int, stage: Stage) {
  expect state.rechecks.update(key, it => it.stage = stage)
}

test "a recheck passes no payment that still needs it" {
  key = each(1, 2)

  // With no place, the recheck ends.
  (reworked, place, is_right) = each<(Text, Text?, Bool)>(
    ("P1", "P1", true),
    ("P3", "P1", false),
    ("P1", "P3", false),
    ("P3", "P3", false),
    ("P1", none, false),
    ("P3", none, false),
  )
  sweep = Sweep { period: days(0, 0), revision: key }
  var before = bank()
  has_started = place is not none or each(false, true)
  if has_started { set_stage(edit before, key, :sweeping(sweep, none)) }
  broken = rule_broken_from(before, "", state => {
    mark_current(edit state, reworked)
    match place {
      some(reference) => set_stage(edit state, key, :sweeping(sweep, (day(0), reference)))
      none => state.rechecks.remove(key)
    }
  })

  expect broken == if is_right { none } else { skipping_rule }
}

test "a recheck starts at its first payment, keeps its scope, and may end after its last" {
  expect not is_allowed("", state => {
    set_stage(edit state, 3, :sweeping(Sweep { period: days(0, 364), revision: 3 }, (day(0), "P1")))
  })

  expect not is_allowed("", state => { _ = state.rechecks.update(1, it => it.period = days(1, 1)) })
  expect not is_allowed("", state => {
    _ = state.rechecks.update(1, it => it.cause = paper_of("BETA"))
  })

  expect is_allowed("", state => {
    for reference in ["P1", "P3"] { mark_current(edit state, reference) }
    state.rechecks.remove(1)
  })
}

test "a recheck's sweep has its own payments and starts at the first, and nothing is planned ahead" {
  (period, revision, done, is_right) = each<(Period, Int, Place?, Bool)>(
    (days(0, 9), 2, none, true),
    (days(1, 9), 2, none, false),
    (days(0, 9), 0, none, false),
    (days(0, 9), 3, none, false),
    (days(-9, 9), 2, (day(-1), "P1"), false),
  )
  broken = broken_rule("", state => {
    set_stage(edit state, 1, :sweeping(Sweep { period, revision }, done))
  })

  expect broken == if is_right { none } else { skipping_rule }
}

// Recheck 1 sweeps ALPHA's days 0 to 5 up to the revision 4. The payment X is on some day, and
// reflects some revision. The others are up to date.
test "a recheck is finished only once its own payments are current, even by another's sweep" {
  (on, reflects, finished, is_right) = each<(Int, Int, List<Int>, Bool)>(
    (5, 4, [1, 3], true),
    (5, 3, [1], false),
    (5, 2, [3], false),
    (6, 3, [1, 3], true),
    (6, 3, [1, 4], false),
    (5, 4, [1, 5], false),
    (0, 1, [2], false),
  )
  var before = bank()
  for period in [days(0, 5), days(0, 6), days(0, 5)] {
    recheck.schedule(edit before, paper_of("ALPHA"), period, Moment.epoch())
  }

  set_stage(edit before, 1, :sweeping(Sweep { period: days(0, 5), revision: 4 }, none))
  for reference in ["P1", "P3"] { mark_current(edit before, reference) }
  before.payments.put("X", Payment { ..paid_on(on), revision: reflects })
  broken = rule_broken_from(before, "", state => {
    for key in finished { set_stage(edit state, key, :finished) }
  })

  expect broken == if is_right { none } else { skipping_rule }
}

fn corrected(issued: [Line]) -> Correction {
  Correction {
    payment: "P1",
    at: Moment.epoch(),
    causes: [],
    canceled: pack([line(100, 30)]),
    issued: pack(issued),
  }
}

test "the revision never goes back" {
  expect broken_rule("", state => state.revision -= 1) == "the revision never goes back"
}

test "a correction is never rewritten" {
  expect not is_allowed("", state => state.corrections.remove("1"))
}

fn halve_tax(edit state: State) {
  mark_current(edit state, "P1")
  _ = state.payments.update("P1", paid => paid.tax = 15)
  state.breakdowns.put("P1", pack([line(100, 15)]))
}

test "a payment's tax is its first tax plus its corrections" {
  expect not is_allowed("", halve_tax)
  expect not is_allowed("", state => state.corrections.put("2", corrected([line(100, 15)])))
  expect is_allowed("", state => {
    halve_tax(edit state)
    state.corrections.put("2", corrected([line(100, 15)]))
  })
}

test "a correction issues as much as it cancels" {
  expect is_allowed("", state => state.corrections.put("2", corrected([
    line(60, 18),
    line(40, 12),
  ])))
  expect not is_allowed("", state => state.corrections.put("2", corrected([line(99, 30)])))
}

// Saves a filing that leaves a credit of 30.
fn file(edit state: State, number: Int, by: Str, through: Int = 1, credit_before: Int = 30) {
  totals = Totals { gross: 0, tax: credit_before - 30, credit_before, due: 0, credit_after: 30 }
  state.filings.put(("US", "USD", number), Filing {
    through: day(through),
    filed: signed(by),
    totals,
  })

  state.entries.put(("US", "USD", number), [])
}

test "only an analyst files, in their own name" {
  expect broken_rule("val", state => file(edit state, 2, "val")) is none
  for (user_id, name) in [("abe", "val"), ("ann", "ann"), ("admin", "admin")] {
    expect broken_rule(user_id, state => file(edit state, 2, name))
      == "only an analyst files, in their own name"
  }
}

test "a filing never changes" {
  rule = "a filing never changes"
  key: filing.Key = ("US", "USD", 1)
  entry = Entry { payment: "P1", date: day(0), kind: :new, gross: 100, tax: 30 }
  expect broken_rule("val", state => file(edit state, 1, "val", 2, credit_before: 0)) == rule
  expect broken_rule("val", state => state.filings.remove(key)) == rule
  expect broken_rule("val", state => state.entries.put(key, [entry])) == rule
  expect broken_rule("val", state => state.entries.remove(key)) == rule
}

test "a filing takes up where the previous one left off" {
  (number, through, credit_before) = each((2, 0, 30), (2, 1, 0), (2, 1, 31), (3, 1, 0), (0, 1, 0))
  expect broken_rule("val", state => file(edit state, number, "val", through, credit_before))
    == "a filing takes up where the previous one left off"
}
