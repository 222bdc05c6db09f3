// Whether a payment has a recheck pending, and what caused it.
import time { Date }
import ./correction { Cause }
import ./freshness
import ./payment { Payment }
import ./recheck { Rechecks, Scope }
import ./state { State }

pub fn is_pending(state: State, paid: Payment) -> Bool {
  claim result == freshness.is_pending(state.rechecks, paid)

  not paid.is_void()
    and scopes_around(state.rechecks, paid).any(scope => is_pending_in(state.rechecks, scope, paid))
}

fn is_pending_in(rechecks: Rechecks, scope: Scope, paid: Payment) -> Bool {
  require paid.voided is none
  claim if result { freshness.is_pending(rechecks, paid) }
  claim every revision: Int {
    if revision > paid.revision
        and rechecks.row(revision) is some(recheck)
        and recheck.scope() == scope
        and freshness.is_for(recheck, paid) {
      result
    }
  }

  if not scope.has(paid) { return false }
  for row in rechecks.all_with_key(it => it.scope, scope.key()).reversed() {
    invariant every revision: Int {
      if rechecks.row(revision) is some(recheck)
          and recheck.scope() == scope
          and freshness.is_for(recheck, paid) {
        _rest.rows_left().has(revision)
      }
    }

    if row.key() <= paid.revision { break }
    if row.value().period.covers(paid.dividend.date) { return true }
  }

  false
}

// The changes that may have taken a payment from `was` to `now`, oldest first. It may have left
// some funds, and reached others.
pub fn causes_between(rechecks: Rechecks, was: Payment, now: Payment) -> List<Cause> {
  var causes = List<(Int, Cause)>()
  for scope in scopes_around(rechecks, was).union(scopes_around(rechecks, now)) {
    if not (scope.has(was) or scope.has(now)) { continue }
    for row in rechecks.all_with_key(it => it.scope, scope.key()).after(was.revision) {
      recheck = row.value()
      if recheck.period.covers(was.dividend.date) { causes.push((row.key(), recheck.cause)) }
    }
  }

  causes.sorted_by(((revision, _)) => revision).map(((_, cause)) => cause)
}

// The scopes that may have a recheck for this payment. Either its funds or the rechecks may be
// thousands, so this goes through whichever are fewer.
fn scopes_around(rechecks: Rechecks, paid: Payment) -> Set<Scope> {
  claim every revision: Int {
    if rechecks.row(revision) is some(recheck) and freshness.is_for(recheck, paid) {
      result.has(recheck.scope())
    }
  }

  if rechecks.size() <= paid.funds.size { return scopes_in(rechecks) }
  var scopes = Set.of([Scope.country(paid.country)])
  for fund in paid.funds { _ = scopes.add(:fund(fund)) }
  scopes
}

fn scopes_in(rechecks: Rechecks) -> Set<Scope> {
  claim every revision: Int {
    if rechecks.row(revision) is some(recheck) { result.has(recheck.scope()) }
  }

  var scopes = Set<Scope>()
  for row in rechecks.all() {
    invariant every revision: Int {
      if rechecks.row(revision) is some(recheck) and not _rest.rows_left().has(revision) {
        scopes.has(recheck.scope())
      }
    }

    _ = scopes.add(row.value().scope())
  }

  scopes
}

// Says whether any of many payments has a recheck pending. Asking about each of them would take
// seconds while a few thousand rechecks wait, even if those are all for other payments.
//
// For each scope that has a recheck, it notes the oldest revision that a payment of each day
// reflects. There may be millions of those, so it checks and drops its notes as they pile up.
pub type Batch {
  pub readonly rechecks: read Rechecks,
  scopes: Set<Scope>,
  oldest: Map<Scope, Map<Date, Int>> = Map(),
  notes: Int = 0,
  was_pending: Bool = false,  // for the notes that it has dropped
}
  claim every revision: Int {
    if @rechecks.row(revision) is some(recheck) { @scopes.has(recheck.scope()) }
  }

pub fn Batch.new(rechecks: Rechecks) -> Batch { Batch { rechecks, scopes: scopes_in(rechecks) } }

spec fn Batch.reaches(self, scope: Scope, date: Date, revision: Int) -> Bool {
  not @scopes.has(scope)
    or (@oldest.get(scope) is some(days) and days.get(date) is some(oldest) and oldest <= revision)
}

pub spec fn Batch.has(self, paid: Payment) -> Bool {
  @was_pending
    or not freshness.is_pending(@rechecks, paid)
    or (@reaches(:country(paid.country), paid.dividend.date, paid.revision)
      and every fund in paid.funds { @reaches(:fund(fund), paid.dividend.date, paid.revision) })
}

spec fn Batch.includes(self, other: Batch) -> Bool {
  every scope: Scope {
    every date: Date {
      every revision: Int {
        if other.reaches(scope, date, revision) { @reaches(scope, date, revision) }
      }
    }
  }
}

pub fn Batch.add(edit self, paid: Payment) {
  claim @has(paid)
  claim every other: Payment {
    if (old self).has(other) { @has(other) }
  }

  if paid.is_void() or @was_pending or @rechecks.size() == 0 { return }
  @note(:country(paid.country), paid.dividend.date, paid.revision)
  for fund in paid.funds { @note(:fund(fund), paid.dividend.date, paid.revision) }

  // A check reads every recheck, so it waits for at least as many notes.
  if @notes > @rechecks.size() {
    @was_pending = @is_pending()
    @oldest = Map()
    @notes = 0
  }
}

fn Batch.note(edit self, scope: Scope, date: Date, revision: Int) {
  claim @reaches(scope, date, revision) and @includes(old self)

  if not @scopes.has(scope) { return }
  edit days = @oldest.get_or_insert(scope, Map())
  if not days.has(date) { @notes += 1 }
  days[date] = min(days.get(date) else revision, revision)
}

pub fn Batch.is_pending(self) -> Bool {
  claim every paid: Payment {
    if @has(paid) and freshness.is_pending(@rechecks, paid) { result }
  }

  if @was_pending { return true }
  for row in @rechecks.all() {
    invariant every paid: Payment {
      every revision: Int {
        if @has(paid)
            and revision > paid.revision
            and @rechecks.row(revision) is some(recheck)
            and freshness.is_for(recheck, paid) {
          _rest.rows_left().has(revision)
        }
      }
    }

    (revision, recheck) = (row.key(), row.value())
    days = @oldest.get(recheck.scope()) else continue
    if days.any((date, oldest) => oldest < revision and recheck.period.covers(date)) { return true }
  }

  false
}
