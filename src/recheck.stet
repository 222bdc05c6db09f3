// A change to the evidence may affect more payments than one request could go through. So it saves
// a recheck, which the server then works off in the background, a payment at a time.
import time { Date }
import server/saved_state { Tx }
import server/store
import ./breakdown
import ./correction { Cause, Correction }
import ./freshness
import ./packing
import ./payment { Payment }
import ./rates
import ./state { State }
import ./terms { Period }

// It's for the payments within `period` that pass through the cause's fund, or come from its
// country. `done` is the date and reference of the last one that it has seen.
pub data Recheck {
  cause: Cause,
  period: Period,
  due: Moment,
  done: (Date, Text)? = none,
  is_waiting: Bool = false,  // It has no payments left, but an older recheck hasn't ended.
}

// By the revision of the evidence that each one's cause made.
pub type Rechecks = store.Table<Int, Recheck, store.InMemory, RecheckIndexes>

pub data RecheckIndexes { due: store.Due }

pub RecheckIndexes is store.Indexes<Int, Recheck> {
  fn add_keys(edit self, _revision: Int, recheck: Recheck) {
    if not recheck.is_waiting { @due.add(recheck.due) }
  }
}

// Papers are approved in batches, and other writers wait while a large payment is worked out. With
// this delay, that's done once for all the papers of a few seconds, and not once for each.
const delay = 5s

// Call this in the change that approves or revokes a paper, or sets a rate table.
pub fn schedule(edit state: State, cause: Cause, period: Period, now: Moment) {
  state.revision += 1
  state.rechecks.insert(state.revision, Recheck { cause, period, due: now + delay })
}

// The changes that may have taken a payment from `was` to `now`. It may have left some funds, and
// reached others.
fn causes_between(rechecks: Rechecks, was: Payment, now: Payment) -> List<Cause> {
  rechecks.all().after(was.revision).filter_map(row => {
    recheck = row.value()
    if recheck.covers(was) or recheck.covers(now) { recheck.cause } else { none }
  })
}

pub fn is_pending(state: State, paid: Payment) -> Bool {
  claim result == freshness.is_pending(state.rechecks, paid)

  if paid.is_void() { return false }
  for row in state.rechecks.all().reversed() {
    invariant every revision: Int {
      if state.rechecks.row(revision) is some(recheck) and freshness.is_for(recheck, paid) {
        _rest.rows_left().has(revision)
      }
    }

    if row.key() <= paid.revision { break }
    if row.value().covers(paid) { return true }
  }

  false
}

fn Recheck.covers(self, paid: Payment) -> Bool {
  @period.covers(paid.dividend.date) and match @cause {
    :paper(paper) => paid.funds.has(paper.fund)
    :rates(table) => paid.country == table.country
  }
}

// How many payments one step may pass over, because they're void or already up to date.
const payments_per_step = 200

// Works out the recheck's next payment again, and saves its place in the same change. A payment
// that comes to pass through the fund behind that place is safe to miss, since it was worked out
// after the cause.
pub fn step(edit state: State, edit tx: Tx, revision: Int) {
  var recheck = state.rechecks.get(revision) else panic("a recheck that's due is there")
  references = next_payments(state, recheck)
  if references.is_empty() { return finish(edit state.rechecks, revision) }

  for reference in references {
    paid = state.payments.get(reference) else panic("it came from the index")
    recheck.done = (paid.dividend.date, reference)
    if paid.revision < revision and not paid.is_void() {
      rework(edit state, edit tx, reference, paid)
      break
    }
  }

  recheck.due += 1ms
  state.rechecks.put(revision, recheck)
}

// Rechecks end in order. An older one may yet bring a payment to this one's fund, and that
// payment's correction then has to name this one's cause.
fn finish(edit rechecks: Rechecks, revision: Int) {
  if oldest(rechecks) != revision {
    _ = rechecks.update(revision, recheck => recheck.is_waiting = true)
    return
  }

  rechecks.remove(revision)
  if oldest(rechecks) is some(next) {
    _ = rechecks.update(next, recheck => recheck.is_waiting = false)
  }
}

fn oldest(rechecks: Rechecks) -> Int? { rechecks.all().limit(1).keys().first() }

fn next_payments(state: State, recheck: Recheck) -> List<Text> {
  (walk, scope) = match recheck.cause {
    :paper(paper) => (state.payments.all_by(it => it.fund), paper.fund)
    :rates(table) => (state.payments.all_by(it => it.country), table.country)
  }

  (date, reference) = recheck.done else (recheck.period.from, "")
  walk.after((scope, date, reference))
    .through((scope, recheck.period.through))
    .limit(payments_per_step)
    .keys()
}

fn rework(edit state: State, edit tx: Tx, reference: Str, paid: Payment) {
  // The saved lines add up, whether or not they were replaced.
  claim state.breakdowns.row(reference) is some(saved)
    and saved.sum(line => line.tax + line.net()) == paid.dividend.gross
    and state.payments.row(reference) is some(now)
    and saved.sum(line => line.tax) == now.tax

  in_force = rates.rates_on(state.rates, paid.country, paid.dividend.date)
    else panic("it had a rate table, and none is removed")
  (was, lines) =
    (state.lines_of(reference), breakdown.work_out(state.papers, in_force, paid.dividend))
  (tax, funds) = (payment.total_tax(lines), payment.funds_on(lines))
  reworked = Payment { ..paid, tax, funds, revision: state.revision }
  (canceled, issued) = correction.between(was, lines)
  if not (canceled.is_empty() and issued.is_empty()) {
    causes = causes_between(state.rechecks, paid, reworked)
    state.corrections.insert(tx.new_id(), Correction {
      payment: reference,
      at: tx.now,
      causes,
      canceled: packing.pack(canceled),
      issued: packing.pack(issued),
    })
  }

  state.payments.put(reference, reworked)
  if lines != was { state.breakdowns.put(reference, packing.pack(lines)) }
}
