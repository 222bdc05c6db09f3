// A change that runs out of CPU time saves nothing, and papers are never removed. So work that
// reads papers has to stay in proportion to their number, however they're spread over funds and
// days.
import tasks
import ./breakdown { Dividend }
import ./circles
import ./correction { PaperCause }
import ./evidence { Papers }
import ./filing { Reported }
import ./gaps
import ./packing
import ./paper { Content, Paper }
import ./payment { Payment }
import ./pending
import ./rates { Rates }
import ./recheck
import ./samples {
  approved, certificate, day, days, later_change, line_on, paid_on, revoked, statement, submitted,
  table_of, validated, work_off,
}
import ./state { State }
import ./terms { Period }

const span = 2_000  // days

// This many papers, which take turns to cover the span. `shift` delays each turn but the first.
fn history(fund: Str, content: Content, count: Int, shift: Int, is_open: Bool) -> List<Paper> {
  length = span / count
  starts = [0] + List.filled_by(count - 1, i => i * length + 1 + shift % length) + [span]
  List.filled_by(count, i => {
    period = if is_open {
      Period.starting(day(starts[i]))
    } else {
      days(starts[i], starts[i + 1] - 1)
    }

    approved(fund, content, period)
  })
}

data Bank { papers: Papers, top: Content, funds: Int }

// TOP holds for some funds, which all hold for HUB, which holds for Ann. One of them once named
// TOP, in a statement that has been replaced. A test runs once for each such bank.
fn each_bank() -> Bank {
  (funds, statements) = each((2, 2_000), (40, 100), (2_000, 2))
  (is_open, mistaken) = each((false, "F0"), (true, "HUB"))
  codes = List.filled_by(funds, i => "F{i}")
  top = statement(codes.map(code => (code[..], 1)), total_units: funds)

  var papers: List<Paper> = [
    approved(mistaken, statement([("TOP", 1)]), days(0, span - 1)),
    approved("TOP", top),
    approved("TOP", certificate(none, "LU")),
  ]
  for i, code in codes {
    papers.push(approved(code, certificate(none, "LU")))
    papers.append(history(code, statement([("HUB", 100)]), statements, i, is_open))
  }

  for content in [
    statement([], [("ANN", 100)]),
    certificate(none, "LU"),
    certificate("ANN", "DE"),
  ] {
    papers.append(history("HUB", content, 500, 0, is_open))
  }

  Bank { papers: table_of(papers), top, funds }
}

// A test measures this in steps, so it's the same on every machine.
fn Bank.limits(self) -> tasks.Limits { tasks.Limits { cpu: :total(20us * @papers.size()) } }

test "the search for a circle takes time in proportion to the papers" {
  bank = each_bank()
  new = submitted("TOP", bank.top, days(0, span - 1))
  expect tasks.isolated(limits: bank.limits(), () => circles.find(bank.papers, new)) is none
}

test "working out an old payment takes time in proportion to the papers" {
  bank = each_bank()
  rates = Rates { default: 30, reduced: Map.of_pairs([("DE", 15)]) }
  dividend = Dividend { fund: "TOP", date: day(0), gross: 100 * bank.funds }
  lines = tasks.isolated(limits: bank.limits(), () => {
    breakdown.work_out(bank.papers, rates, dividend)
  })

  expect lines.size == bank.funds and lines.all(line => line.tax == 15)
}

test "the search for a gap takes time in proportion to the papers" {
  (count, content) = (20_000, certificate("ANN", "DE"))
  waiting = validated("A", content, Period.starting(day(0)))

  // Half of them were revoked. The rest have a day each, and cover those up to the last.
  step = each(1, 100)
  mistaken = List.filled_by(count / 2, i => revoked("A", content, days(i * step, count / 2 * step)))
  mending =
    List.filled_by(count / 2, i => approved("A", content, days(i * step, (i + 1) * step - 1)))
  papers = table_of([waiting] + mistaken + mending)
  limits = tasks.Limits { cpu: :total(20us * count) }
  gap = tasks.isolated(limits: limits, () => gaps.find(papers, "000000", waiting))
  expect gap?.on == day(count / 2 * step)
}

test "a filing isn't slowed by thousands of rechecks for other payments" {
  count = 5_000
  (fund, period) = each(("BETA", days(0, 364)), ("ALPHA", days(365, 729)))
  var state = State {}
  for i in 0..count {
    state.payments.put("P{i}", paid_on(i % 365))
    recheck.schedule(edit state, :paper(PaperCause { fund, id: "{i}" }), period, Moment.epoch())
  }

  limits = tasks.Limits { cpu: :total(20us * 2 * count) }
  draft = tasks.isolated(limits: limits, () => filing.draft(state, "US", "USD", day(364)))
  expect draft?.entries.size == count and draft?.recheck_pending == false
}

// Nobody can ask for a filing that considers fewer payments, or fewer of their funds.
test "a filing takes memory for its entries, and not for what was filed or the funds on the way" {
  (payments, funds) = each((40_000, 1), (400, 400), (8, 20_000))
  (period, is_pending) =
    each<(Period?, Bool)>((none, false), (days(-9, -1), false), (days(7, 7), true))
  codes = List.filled_by(funds, i => "F{i}")
  var state = State {}
  for i in 0..payments {
    state.payments.put("P{i}", Payment { ..paid_on(i), funds: Set.of(codes) })
    if i > 0 { state.reported.put("P{i}", Reported { gross: 100, tax: 30 }) }
  }

  if period is some(covered) {
    for fund in codes {
      recheck.schedule(edit state, :paper(PaperCause { fund, id: "1" }), covered, Moment.epoch())
    }
  }

  // This leaves room for one payment's funds.
  limits = tasks.Limits { memory: (1 << 20) + 800 * funds }
  draft = tasks.isolated(limits: limits, () => filing.draft(state, "US", "USD", day(payments)))
  expect draft?.entries.size == 1 and draft?.recheck_pending == is_pending
}

// The fund has no statement for these, and they're spread over 100 days.
fn add_payments(edit state: State, fund: Str, count: Int) {
  for i in 0..count {
    var paid = paid_on(i % 100)
    (paid.dividend.fund, paid.funds) = (fund, Set.of([copy fund]))
    state.payments.put("{fund}{i}", paid)
    state.breakdowns.put("{fund}{i}", packing.pack([line_on(fund, none, 100, 30)]))
  }
}

type Days = same | one_each | sliding | nested

fn Days.of_paper(self, i: Int) -> Period {
  match self {
    :same => days(0, 364)
    :one_each => days(i % 100, i % 100)
    :sliding => days(i % 100, i % 100 + i / 100)
    :nested => days(-i, 100 + i)
  }
}

// ALPHA's papers move no money. BETA's statement comes last, and corrects each of its payments.
test "rechecks take time in proportion to the papers and the payments, and not their product" {
  set_time_limit(120s)
  (count, spread) = (1_500, each(Days.all))
  var state = State {}
  state.rates.put(("US", day(0)), Rates { default: 30, reduced: Map() })
  for fund in ["ALPHA", "BETA"] { add_payments(edit state, fund, count) }
  for i in 0..count {
    cause = PaperCause { fund: "ALPHA", id: "{i}" }
    recheck.schedule(edit state, :paper(cause), spread.of_paper(i), Moment.epoch())
  }

  late = PaperCause { fund: "BETA", id: "late" }
  state.papers.put("late", approved("BETA", statement([], [("BO", 100)])))
  recheck.schedule(edit state, :paper(late), days(0, 364), Moment.epoch())

  limits = tasks.Limits { cpu: :total(500us * count) }
  made = tasks.isolated(limits: limits, () => {
    var worked = copy state, tx = later_change()
    work_off(edit worked, edit tx)
    worked.corrections.all().values()
  })

  expect made.size == count and made.all(correction => correction.causes == [:paper(late)])
}

test "asking if a payment is pending isn't slowed by thousands of rechecks for other funds" {
  (count, funds) = (5_000, each(1, 5_000))
  var state = State {}
  for i in 0..count {
    cause = PaperCause { fund: "F{i % funds}", id: "{i}" }
    recheck.schedule(edit state, :paper(cause), days(0, 364), Moment.epoch())
  }

  payments = List.filled_by(count, i => paid_on(i % 365))
  limits = tasks.Limits { cpu: :total(20us * 2 * count) }
  expect not tasks.isolated(
    limits: limits,
    () => payments.any(paid => pending.is_pending(state, paid)),
  )
}
