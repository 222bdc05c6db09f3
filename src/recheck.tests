// Papers are approved and revoked, and payments are voided, while rechecks take their steps, in any
// order.
import ./breakdown { Dividend, Line }
import ./correction { PaperCause }
import ./packing
import ./paper { Content, Paper }
import ./payment { Voiding }
import ./rates { Rates }
import ./rework
import ./samples {
  approved, certificate, day, days, due_rechecks, later_change, signed, statement, work_off,
}

// Payments are to F0, one on each day. A fund holds only for the next, so there are no circles.
type Fund = Int where 0 <= it < 3
type Day = Int where 0 <= it < 3
type Says = holds_for_next | holds_for_ann | is_resident | ann_is_resident

type Action = approve(Fund, Says, Day, Day) | revoke(paper: u8) | void(Day) | work_on(recheck: u8)
type Actions = List<Action> where it.size <= 40

// `moved` has the payments whose breakdown it changed, had they been worked out just then.
data Change { cause: PaperCause, period: Period, moved: List<Int> }

// A change's place in `changes` is the revision before it. `voided` has the lines that each void
// payment had just then, by its day.
type Bank {
  state: State = State {},
  changes: List<Change> = [],
  voided: Map<Int, List<Line>> = Map(),
}

fn table() -> Rates { Rates { default: 30, reduced: Map.of_pairs([("DE", 15)]) } }

fn State.lines_of(self, reference: Str) -> List<Line> { packing.unpack(@packed_lines(reference)) }

fn dividend_on(on: Int) -> Dividend { Dividend { fund: "F0", date: day(on), gross: 100 } }

fn Bank.right_lines(self, on: Int) -> List<Line> {
  breakdown.work_out(@state.papers, table(), dividend_on(on))
}

fn Bank.opened() -> Bank {
  var bank = Bank {}
  bank.state.rates.put(("US", day(0)), table())
  for on in 0..3 {
    bank.state.breakdowns.put("{on}", packing.pack(bank.right_lines(on)))
    bank.state.payments.put("{on}", Payment {
      dividend: dividend_on(on),
      country: "US",
      currency: "USD",
      recorded: signed("val"),
      first_tax: 30,
      tax: 30,
      funds: Set.of(["F0"]),
      revision: 0,
    })
  }

  bank
}

fn content(fund: Fund, says: Says) -> Content {
  match says {
    :holds_for_next => statement([("F{fund + 1}", 50)], [("ANN", 50)])
    :holds_for_ann => statement([], [("ANN", 100)])
    :is_resident => certificate(none, "LU")
    :ann_is_resident => certificate("ANN", "DE")
  }
}

fn Bank.save(edit self, id: Str, paper: Paper) {
  earlier = List.filled_by(3, on => @right_lines(on))
  @state.papers.put(id, paper)
  cause = PaperCause { fund: paper.fund, id }
  schedule(edit @state, :paper(cause), paper.period, Moment.epoch())
  moved = [0, 1, 2].filter(on => @right_lines(on) != earlier[on])
  @changes.push(Change { cause, period: paper.period, moved })
}

// A correction has to name each change that moved its payment through a fund that was on it or now
// is. It may name others for those funds and that day, but none that the payment already reflected.
fn checked_step(changes: [Change], edit state: State, edit tx: Tx, revision: Int) {
  before = copy state
  step(edit state, edit tx, revision)
  saved_state.run_rules(before, state, edit tx)
  expect tx.broken_rule is none
  for (id, made) in state.corrections.all().to_list() {
    if before.corrections.has(id) { continue }
    was = before.payments.get(made.payment) else panic("it was corrected")
    lines = before.lines_of(made.payment) + state.lines_of(made.payment)
    possible = changes[was.revision..].filter(change => {
      change.period.covers(was.dividend.date)
        and lines.any(line => line.branch.has(change.cause.fund))
    })

    for change in possible {
      if change.moved.any(on => "{on}" == made.payment) {
        expect made.causes.has(:paper(change.cause))
      }
    }

    expect made.causes.all(cause => possible.any(change => cause == :paper(change.cause)))
  }
}

// The newest goes first, which is the opposite of the usual order.
fn Bank.expect_to_end_up_right(edit self, edit tx: Tx) {
  work_off(edit @state, edit tx, :newest_first, (state, change, revision) => {
    checked_step(@changes, edit state, edit change, revision)
  })

  for on in 0..3 {
    expect @state.lines_of("{on}") == (@voided.get(on) else @right_lines(on))
  }
}

fn Bank.act(edit self, action: Action, edit tx: Tx) {
  match action {
    :approve(fund, says, a, b) => @save(
      @changes.size.zero_pad(4),
      approved("F{fund}", content(fund, says), days(min(a, b), max(a, b))),
    )
    :revoke(at) => if @state.papers.get(Int(at).zero_pad(4)) is some(stored) {
      var paper = stored
      paper.decide(:revoke("Wrong"), signed("val")) catch _ { return }
      @save(Int(at).zero_pad(4), paper)
    }
    :void(on) => {
      _ = @voided.get_or_insert(on, @state.lines_of("{on}"))
      _ = @state.payments.update("{on}", paid => {
        paid.voided = Voiding { by: "abe", at: Moment.epoch(), reason: "Paid twice" }
      })
    }
    :work_on(at) => {
      due = due_rechecks(@state)
      if not due.is_empty() {
        checked_step(@changes, edit @state, edit tx, due[at % due.size])
      }
    }
  }
}

test "in whatever order rechecks run, they all end, and a correction names what moved its money" (
  actions: Actions,
) {
  var bank = Bank.opened(), tx = later_change()
  for action in actions { bank.act(action, edit tx) }
  bank.expect_to_end_up_right(edit tx)
}

test "rechecks that an earlier version left waiting or partway still end" {
  var bank = Bank.opened(), tx = later_change()
  for says in [Says.holds_for_ann, :is_resident, :ann_is_resident] {
    bank.act(:approve(0, says, 0, 2), edit tx)
  }

  rework.bring_up_to_date(edit bank.state, edit tx, "0")
  (partway, waiting) = (each(1, 2, 3), each(2, 3))
  for (revision, recheck) in bank.state.rechecks.all().to_list() {
    Recheck { cause, period, due, .. } = recheck
    var saved = RecheckV1 { cause, period, due, is_waiting: revision == waiting }
    if revision == partway { saved.done = (day(0), "0") }
    bank.state.rechecks.put(revision, saved.upgraded())
  }

  bank.expect_to_end_up_right(edit tx)
}

test "a recheck that was saved with flags is read at the stage that they stood for" {
  (cause, period, due) =
    (Cause.paper(PaperCause { fund: "F0", id: "1" }), days(0, 1), Moment.epoch())
  new = RecheckV1 { cause, period, due }
  expect new.upgraded() == Recheck { cause, period, due, stage: :scheduled }
  expect RecheckV1 { ..new, is_waiting: true }.upgraded().stage == :queued

  sweep = Sweep { period: days(0, 2), revision: 2 }
  partway = RecheckV1 { ..new, sweep, done: (day(1), "1") }
  expect partway.upgraded().stage == :sweeping(sweep, partway.done)
  for saved in [new, partway] {
    expect RecheckV1 { ..saved, is_finished: true, is_waiting: true }.upgraded().stage == :finished
    expect RecheckV1 { ..saved, is_finished: true }.upgraded().stage == :ending
  }
}
