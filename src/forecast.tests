import ./correction { PaperCause }
import ./payment { Payment, Worked }
import ./rates { Rates }
import ./recheck
import ./samples { approved, day, days, later_change, paid_on, statement, work_off }

// A fund holds only for later ones, so there are no circles.
type Fund = Int where 0 <= it < 5
type Day = Int where 0 <= it < 3
data Held { fund: Fund, holders: List<Fund>, from: Day, through: Day }
type Statements = List<Held> where it.size <= 8

fn approve_all(edit state: State, statements: [Held]) {
  for held in statements {
    codes = Set.of(held.holders.filter(holder => holder > held.fund)).map(holder => "F{holder}")
    (fund, id) = ("F{held.fund}", state.revision.zero_pad(3))
    period = days(min(held.from, held.through), max(held.from, held.through))
    state.papers.put(id, approved(fund, statement(codes.map(code => (code[..], 1))), period))
    recheck.schedule(edit state, :paper(PaperCause { fund, id }), period, Moment.epoch())
  }
}

test "the funds that are foreseen are just those that the rechecks then add" (
  earlier: Statements,
  late: Statements,
) {
  var state = State {}, tx = later_change()
  rates = Rates { default: 30, reduced: Map() }
  state.rates.put(("US", day(0)), rates)
  approve_all(edit state, earlier)
  for i in 0..12 {
    dividend = Dividend { fund: "F{i % 2}", date: day(i % 3), gross: 100 }
    Worked { lines, tax, funds } = Worked(state.papers, rates, dividend)
    state.payments.put("P{i}", Payment {
      ..paid_on(0),
      dividend,
      tax,
      funds,
      revision: state.revision,
    })

    state.breakdowns.put("P{i}", lines)
  }

  approve_all(edit state, late)
  before = copy state
  work_off(edit state, edit tx)

  (was, now) = (before.payments.all().values(), state.payments.all().values())
  added = List.filled_by(was.size, i => max(now[i].funds.size - was[i].funds.size, 0)).sum()
  expect not adds_more_funds_than(before, added)
  if added > 0 { expect adds_more_funds_than(before, added - 1) }
}
