// A change to the evidence may affect more payments than one request could go through. So it saves
// a recheck, which the server then works off in the background, a payment at a time.
import time { Date }
import server/saved_state { Tx }
import server/store
import ./correction { Cause }
import ./payment { Payment }
import ./rework
import ./state { State }
import ./terms { Period }

// It's for the payments within `period` that are in its scope. `done` is the date and reference of
// the last one that it has seen.
pub data Recheck {
  cause: Cause,
  period: Period,
  due: Moment,
  done: (Date, Text)? = none,
  is_waiting: Bool = false,   // It takes no step until an older recheck wakes it.
  is_finished: Bool = false,  // It has no payments left.
  sweep: Sweep? = none,       // It has none until it starts.
}

// The payments that pass through one fund, or that come from one country.
pub type Scope = fund(Text) | country(Text)

pub fn Recheck.scope(self) -> Scope {
  match @cause {
    :paper(paper) => :fund(paper.fund)
    :rates(table) => :country(table.country)
  }
}

pub fn Scope.has(self, paid: Payment) -> Bool {
  match self {
    :fund(code) => paid.funds.has(code)
    :country(code) => paid.country == code
  }
}

// An index's key can't be a variant.
pub fn Scope.key(self) -> (Text, Text) {
  match self {
    :fund(code) => ("fund", code)
    :country(code) => ("country", code)
  }
}

// A scope's rechecks take turns, and each does the work of as many later ones as it can. It brings
// the payments within `period` up to `revision`, which finishes every recheck that's within both.
pub data Sweep { period: Period, revision: Int }

// By the revision of the evidence that each one's cause made.
pub type Rechecks = store.Table<Int, Recheck, store.InMemory, RecheckIndexes>

pub data RecheckIndexes {
  due: store.Due,
  scope: store.Index<(Text, Text)>,
  unfinished: store.Index<(Text, Text)>,
}

pub RecheckIndexes is store.Indexes<Int, Recheck> {
  fn add_keys(edit self, _revision: Int, recheck: Recheck) {
    if not recheck.is_waiting { @due.add(recheck.due) }
    @scope.add(recheck.scope().key())
    if not recheck.is_finished { @unfinished.add(recheck.scope().key()) }
  }
}

// Papers are approved in batches, and other writers wait while a large payment is worked out. With
// this delay, that's done once for all the papers of a few seconds, and not once for each.
const delay = 5s

// Call this in the change that approves or revokes a paper, or sets a rate table.
pub fn schedule(edit state: State, cause: Cause, period: Period, now: Moment) {
  state.revision += 1
  state.rechecks.insert(state.revision, Recheck { cause, period, due: now + delay })
}

// How many payments one step may pass over, because they're void or already up to date.
const payments_per_step = 200

// How many other rechecks one step may take on, finish or remove.
const rechecks_per_step = 5_000

// Works out the recheck's next payment again, and saves its place in the same change. A payment
// that comes to pass through the fund behind that place is safe to miss, since it was worked out
// after the cause.
pub fn step(edit state: State, edit tx: Tx, revision: Int) {
  var recheck = state.rechecks.get(revision) else panic("a recheck that's due is there")
  if recheck.is_finished { return remove_finished(edit state.rechecks, tx.now) }
  if next_in(state.rechecks, recheck.scope()) != revision {
    recheck.is_waiting = true
    return state.rechecks.put(revision, recheck)
  }

  recheck.due += 1us
  sweep = recheck.sweep else {
    recheck.sweep = plan_sweep(state.rechecks, revision, recheck, tx.now)
    recheck.done = none  // An earlier version may have left it partway through its own period.
    return state.rechecks.put(revision, recheck)
  }

  references = next_payments(state, recheck, sweep.period)
  for reference in references {
    (date, is_behind) = state.payments.read(reference, paid => {
      (paid.dividend.date, paid.revision < sweep.revision and not paid.is_void())
    }) else panic("it came from the index")

    recheck.done = (date, reference)
    if is_behind {
      rework.bring_up_to_date(edit state, edit tx, reference)
      break
    }
  }

  state.rechecks.put(revision, recheck)
  if references.is_empty() { finish(edit state.rechecks, recheck.scope(), sweep, tx.now) }
}

// The recheck whose turn it is.
fn next_in(rechecks: Rechecks, scope: Scope) -> Int? {
  rechecks.all_with_key(it => it.unfinished, scope.key()).limit(1).keys().first()
}

// It takes on only those that are due, and no day that none of them is for.
fn plan_sweep(rechecks: Rechecks, revision: Int, first: Recheck, now: Moment) -> Sweep {
  var sweep = Sweep { period: first.period, revision }
  queue = rechecks.all_with_key(it => it.unfinished, first.scope().key())
  for row in queue.after(revision).limit(rechecks_per_step) {
    later = row.value()
    if later.due > now { break }
    if later.period.overlaps(sweep.period) {
      sweep = Sweep { period: sweep.period.joined(later.period), revision: row.key() }
    }
  }

  sweep
}

fn finish(edit rechecks: Rechecks, scope: Scope, sweep: Sweep, now: Moment) {
  queue = rechecks.all_with_key(it => it.unfinished, scope.key()).through(sweep.revision)
  for (revision, recheck) in queue.to_list() {
    if sweep.period.includes(recheck.period) {
      _ = rechecks.update(revision, it => (it.is_finished, it.is_waiting) = (true, true))
    }
  }

  if next_in(rechecks, scope) is some(next) { wake(edit rechecks, next, now) }
  remove_finished(edit rechecks, now)
}

// Rechecks end in order. An older one may yet bring a payment to a later one's fund, and that
// payment's correction then has to name the later one's cause.
fn remove_finished(edit rechecks: Rechecks, now: Moment) {
  for _ in 0..rechecks_per_step {
    revision = oldest(rechecks) else break
    if rechecks.get(revision)?.is_finished != true { break }
    rechecks.remove(revision)
  }

  if oldest(rechecks) is some(next) { wake(edit rechecks, next, now) }
}

fn oldest(rechecks: Rechecks) -> Int? { rechecks.all().limit(1).keys().first() }

// The server is slow to notice a time that it has already passed.
fn wake(edit rechecks: Rechecks, revision: Int, now: Moment) {
  _ = rechecks.update(revision, recheck => {
    if recheck.is_waiting {
      (recheck.is_waiting, recheck.due) = (false, max(recheck.due, now))
    }
  })
}

fn next_payments(state: State, recheck: Recheck, period: Period) -> List<Text> {
  (walk, code) = match recheck.scope() {
    :fund(fund) => (state.payments.all_by(it => it.fund), fund)
    :country(country) => (state.payments.all_by(it => it.country), country)
  }

  (date, reference) = recheck.done else (period.from, "")
  walk.after((code, date, reference))
    .through((code, period.through))
    .limit(payments_per_step)
    .keys()
}
