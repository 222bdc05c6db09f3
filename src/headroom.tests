import runtime
import server/scenarios
import ./correction { PaperCause }
import ./payment { Payment, Worked }
import ./rates { Rates }
import ./recheck
import ./samples { approved, day, days, later_change, paid_on, statement, work_off }
import ./scenes { certificate, dividend, open_bank, with_server }

test "new papers and payments are refused as any other write is when memory is full"
    with scenarios {
  with_server(() => {
    bank = open_bank()
    paying = bank.val.with_header("idempotency-key", "first")
    paid = paying.post("/payments", dividend("P1"))
    id = bank.agent("BETA").post("/funds/BETA/certificates", certificate("BO", "GB")).text_at("id")

    runtime.simulate_memory_shortage(true)
    usual = bank.val.post("/papers/{id}/validate", "")
    expect usual.status() == 507
    for refused in [
      bank.val.post("/payments", dividend("P2")),
      bank.agent("BETA").post("/funds/BETA/certificates", certificate("CY", "GB")),
    ] {
      expect refused.status() == 507 and refused.body == usual.body
    }

    expect paying.post("/payments", dividend("P1")).body == paid.body
    expect bank.val.post("/payments", dividend("P1")).status() == 409

    runtime.simulate_memory_shortage(false)
    bank.pay("P2")
  })
}

// A fund holds only for later ones, so there are no circles.
type Fund = Int where 0 <= it < 5
type Day = Int where 0 <= it < 3
data Held { fund: Fund, holders: List<Fund>, from: Day, through: Day }
type Statements = List<Held> where it.size <= 8

fn approve_all(edit state: State, statements: [Held]) {
  for held in statements {
    codes = Set.of(held.holders.filter(holder => holder > held.fund)).map(holder => "F{holder}")
    (fund, id) = ("F{held.fund}", state.revision.zero_pad(3))
    period = days(min(held.from, held.through), max(held.from, held.through))
    state.papers.put(id, approved(fund, statement(codes.map(code => (code[..], 1))), period))
    recheck.schedule(edit state, :paper(PaperCause { fund, id }), period, Moment.epoch())
  }
}

test "the passages that are foreseen are just those that the rechecks then add" (
  earlier: Statements,
  late: Statements,
) {
  var state = State {}, tx = later_change()
  rates = Rates { default: 30, reduced: Map() }
  state.rates.put(("US", day(0)), rates)
  approve_all(edit state, earlier)
  for i in 0..12 {
    dividend = Dividend { fund: "F{i % 2}", date: day(i % 3), gross: 100 }
    Worked { lines, tax, funds } = Worked(state.papers, rates, dividend)
    state.payments.put("P{i}", Payment {
      ..paid_on(0),
      dividend,
      tax,
      funds,
      revision: state.revision,
    })

    state.breakdowns.put("P{i}", lines)
  }

  approve_all(edit state, late)
  before = copy state
  work_off(edit state, edit tx)

  (was, now) = (before.payments.all().values(), state.payments.all().values())
  added = List.filled_by(was.size, i => max(now[i].funds.size - was[i].funds.size, 0)).sum()
  expect not rechecks_add_over(before, added)
  if added > 0 { expect rechecks_add_over(before, added - 1) }
}
