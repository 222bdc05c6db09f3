// A change to the evidence may affect more payments than one request could go through. So it saves
// a recheck, which the server then works off in the background, a payment at a time.
import time { Date }
import server/saved_state { Tx }
import server/store
import ./correction { Cause }
import ./payment { Payment }
import ./rework
import ./state { State }
import ./terms { Period }

// It's for the payments within `period` that are in its scope.
pub data Recheck { cause: Cause, period: Period, due: Moment, stage: Stage = :scheduled }

// While it's `queued` or `finished`, it takes no step until an older recheck wakes it.
pub type Stage =
  | scheduled                      // Once it's due, it starts if it's the oldest in its scope.
  | queued                         // It wasn't, so it waits for its turn.
  | sweeping(Sweep, done: Place?)  // `done` is the last payment that it has seen.
  | finished                       // It has no payments left, and waits for older rechecks to end.
  | ending                         // They have, so its next step removes it.

// A scope's rechecks take turns, and each does the work of as many later ones as it can. It brings
// the payments within `period` up to `revision`, which finishes every recheck that's within both.
pub data Sweep { period: Period, revision: Int }

// A payment's date and reference, which give the order of a sweep.
pub type Place = (Date, Text)

pub fn Recheck.is_waiting(self) -> Bool { @stage is :queued | :finished }

pub fn Recheck.is_finished(self) -> Bool { @stage is :finished | :ending }

// The payments that pass through one fund, or that come from one country.
pub type Scope = fund(Text) | country(Text)

pub fn Recheck.scope(self) -> Scope {
  match @cause {
    :paper(paper) => :fund(paper.fund)
    :rates(table) => :country(table.country)
  }
}

pub fn Scope.has(self, paid: Payment) -> Bool {
  match self {
    :fund(code) => paid.funds.has(code)
    :country(code) => paid.country == code
  }
}

// An index's key can't be a variant.
pub fn Scope.key(self) -> (Text, Text) {
  match self {
    :fund(code) => ("fund", code)
    :country(code) => ("country", code)
  }
}

// By the revision of the evidence that each one's cause made.
pub type Rechecks = store.Table<Int, Recheck, store.InMemory, RecheckIndexes>

pub data RecheckIndexes {
  due: store.Due,
  scope: store.Index<(Text, Text)>,
  unfinished: store.Index<(Text, Text)>,
}

pub RecheckIndexes is store.Indexes<Int, Recheck> {
  fn add_keys(edit self, _revision: Int, recheck: Recheck) {
    if not recheck.is_waiting() { @due.add(recheck.due) }
    @scope.add(recheck.scope().key())
    if not recheck.is_finished() { @unfinished.add(recheck.scope().key()) }
  }
}

// Papers are approved in batches, and other writers wait while a large payment is worked out. With
// this delay, that's done once for all the papers of a few seconds, and not once for each.
const delay = 5s

// Call this in the change that approves or revokes a paper, or sets a rate table.
pub fn schedule(edit state: State, cause: Cause, period: Period, now: Moment) {
  state.revision += 1
  state.rechecks.insert(state.revision, Recheck { cause, period, due: now + delay })
}

// How many payments one step may pass over, because they're void or already up to date.
const payments_per_step = 200

// How many other rechecks one step may take on, finish or remove.
const rechecks_per_step = 5_000

// The server calls this for each recheck that's due, in a change of its own.
pub fn step(edit state: State, edit tx: Tx, revision: Int) {
  recheck = state.rechecks.get(revision) else panic("a recheck that's due is there")
  match recheck.stage {
    :scheduled => start(edit state.rechecks, revision, recheck, tx.now)
    :sweeping(sweep, done) => match advance(edit state, edit tx, recheck.scope(), sweep, done) {
      some(place) => state.rechecks.put(revision, recheck.going_on(sweep, place))
      none => finish(edit state.rechecks, recheck.scope(), sweep, tx.now)
    }
    :ending => remove_finished(edit state.rechecks, tx.now)
    :queued | :finished => panic("a recheck that's waiting isn't due")
  }
}

fn start(edit rechecks: Rechecks, revision: Int, recheck: Recheck, now: Moment) {
  if next_in(rechecks, recheck.scope()) == revision {
    sweep = plan_sweep(rechecks, revision, recheck, now)
    rechecks.put(revision, recheck.going_on(sweep, done: none))
  } else {
    rechecks.put(revision, Recheck { ..recheck, stage: :queued })
  }
}

// `jobs.when_due` saves nothing of a step that leaves its row due at the same time. So this adds
// the least that it can, since a millisecond would hold a sweep to 1,000 payments a second.
fn Recheck.going_on(take self, sweep: Sweep, take done: Place?) -> Recheck {
  Recheck { ..self, due: @due + 1us, stage: :sweeping(sweep, done) }
}

// Goes on from `done` until it has worked out one payment again, and returns its new place, or none
// if no payments were left. A payment that comes to pass through the fund behind that place is safe
// to miss, since it was worked out after the cause.
fn advance(edit state: State, edit tx: Tx, scope: Scope, sweep: Sweep, done: Place?) -> Place? {
  var place: Place? = none
  for reference in next_payments(state, scope, sweep.period, done) {
    (date, is_behind) = state.payments.read(reference, paid => {
      (paid.dividend.date, paid.revision < sweep.revision and not paid.is_void())
    }) else panic("it came from the index")

    place = (date, reference)
    if is_behind {
      rework.bring_up_to_date(edit state, edit tx, reference)
      break
    }
  }

  place
}

// The recheck whose turn it is.
fn next_in(rechecks: Rechecks, scope: Scope) -> Int? {
  rechecks.all_with_key(it => it.unfinished, scope.key()).limit(1).keys().first()
}

// It takes on only those that are due, and no day that none of them is for.
fn plan_sweep(rechecks: Rechecks, revision: Int, first: Recheck, now: Moment) -> Sweep {
  var sweep = Sweep { period: first.period, revision }
  queue = rechecks.all_with_key(it => it.unfinished, first.scope().key())
  for row in queue.after(revision).limit(rechecks_per_step) {
    later = row.value()
    if later.due > now { break }
    if later.period.overlaps(sweep.period) {
      sweep = Sweep { period: sweep.period.joined(later.period), revision: row.key() }
    }
  }

  sweep
}

fn finish(edit rechecks: Rechecks, scope: Scope, sweep: Sweep, now: Moment) {
  queue = rechecks.all_with_key(it => it.unfinished, scope.key()).through(sweep.revision)
  for (revision, recheck) in queue.to_list() {
    if sweep.period.includes(recheck.period) {
      _ = rechecks.update(revision, it => it.stage = :finished)
    }
  }

  if next_in(rechecks, scope) is some(next) { wake(edit rechecks, next, now) }
  remove_finished(edit rechecks, now)
}

// Rechecks end in order. An older one may yet bring a payment to a later one's fund, and that
// payment's correction then has to name the later one's cause.
fn remove_finished(edit rechecks: Rechecks, now: Moment) {
  for _ in 0..rechecks_per_step {
    revision = oldest(rechecks) else break
    if rechecks.get(revision)?.is_finished() != true { break }
    rechecks.remove(revision)
  }

  if oldest(rechecks) is some(next) { wake(edit rechecks, next, now) }
}

fn oldest(rechecks: Rechecks) -> Int? { rechecks.all().limit(1).keys().first() }

// The server is slow to notice a time that it has already passed.
fn wake(edit rechecks: Rechecks, revision: Int, now: Moment) {
  _ = rechecks.update(revision, recheck => {
    if recheck.is_waiting() {
      recheck.stage = if recheck.is_finished() { :ending } else { :scheduled }
      recheck.due = max(recheck.due, now)
    }
  })
}

fn next_payments(state: State, scope: Scope, period: Period, done: Place?) -> List<Text> {
  (walk, code) = match scope {
    :fund(fund) => (state.payments.all_by(it => it.fund), fund)
    :country(country) => (state.payments.all_by(it => it.country), country)
  }

  (date, reference) = done else (period.from, "")
  walk.after((code, date, reference))
    .through((code, period.through))
    .limit(payments_per_step)
    .keys()
}

// ## Earlier versions

pub Recheck is store.Row {
  version = 2
  fn upgrade(take saved: RecheckV1) -> Recheck { saved.upgraded() }
}

data RecheckV1 {
  cause: Cause,
  period: Period,
  due: Moment,
  done: Place? = none,
  is_waiting: Bool = false,
  is_finished: Bool = false,
  sweep: Sweep? = none,
}

pub RecheckV1 is store.Row

// One that got partway before there were sweeps begins again.
fn RecheckV1.upgraded(self) -> Recheck {
  stage: Stage = match (@is_finished, @sweep, @is_waiting) {
    (true, _, true) => :finished
    (true, _, false) => :ending
    (false, some(sweep), _) => :sweeping(sweep, @done)
    (false, none, true) => :queued
    (false, none, false) => :scheduled
  }

  Recheck { cause: @cause, period: @period, due: @due, stage }
}
