// Whether any of a batch of payments has a recheck pending. Asking about each of them would take
// seconds while a few thousand rechecks wait, even if those are all for other payments.
import time { Date }
import ./freshness
import ./payment { Payment }
import ./recheck { Rechecks, Scope, scopes_in }

// For each scope that has a recheck, it notes the oldest revision that a payment of each day
// reflects. There may be millions of those, so it checks and drops its notes as they pile up.
pub type Batch {
  pub readonly rechecks: read Rechecks,
  scopes: Set<Scope>,
  oldest: Map<Scope, Map<Date, Int>> = Map(),
  notes: Int = 0,
  was_pending: Bool = false,  // for the notes that it has dropped
}
  claim every revision: Int {
    if @rechecks.row(revision) is some(recheck) { @scopes.has(recheck.scope()) }
  }

pub fn Batch.new(rechecks: Rechecks) -> Batch { Batch { rechecks, scopes: scopes_in(rechecks) } }

spec fn Batch.reaches(self, scope: Scope, date: Date, revision: Int) -> Bool {
  not @scopes.has(scope)
    or (@oldest.get(scope) is some(days) and days.get(date) is some(oldest) and oldest <= revision)
}

pub spec fn Batch.has(self, paid: Payment) -> Bool {
  @was_pending
    or not freshness.is_pending(@rechecks, paid)
    or (@reaches(Scope { country: paid.country }, paid.dividend.date, paid.revision)
      and every fund in paid.funds { @reaches(Scope { fund }, paid.dividend.date, paid.revision) })
}

spec fn Batch.includes(self, other: Batch) -> Bool {
  every scope: Scope {
    every date: Date {
      every revision: Int {
        if other.reaches(scope, date, revision) { @reaches(scope, date, revision) }
      }
    }
  }
}

pub fn Batch.add(edit self, paid: Payment) {
  claim @has(paid)
  claim every other: Payment {
    if (old self).has(other) { @has(other) }
  }

  if paid.is_void() or @was_pending or @rechecks.size() == 0 { return }
  @note(Scope { country: paid.country }, paid.dividend.date, paid.revision)
  for fund in paid.funds { @note(Scope { fund }, paid.dividend.date, paid.revision) }

  // A check reads every recheck, so it waits for at least as many notes.
  if @notes > @rechecks.size() {
    @was_pending = @is_pending()
    @oldest = Map()
    @notes = 0
  }
}

fn Batch.note(edit self, scope: Scope, date: Date, revision: Int) {
  claim @reaches(scope, date, revision) and @includes(old self)

  if not @scopes.has(scope) { return }
  edit days = @oldest.get_or_insert(scope, Map())
  if not days.has(date) { @notes += 1 }
  days[date] = min(days.get(date) else revision, revision)
}

pub fn Batch.is_pending(self) -> Bool {
  claim every paid: Payment {
    if @has(paid) and freshness.is_pending(@rechecks, paid) { result }
  }

  if @was_pending { return true }
  for row in @rechecks.all() {
    invariant every paid: Payment {
      every revision: Int {
        if @has(paid)
            and revision > paid.revision
            and @rechecks.row(revision) is some(recheck)
            and freshness.is_for(recheck, paid) {
          _rest.rows_left().has(revision)
        }
      }
    }

    (revision, recheck) = (row.key(), row.value())
    days = @oldest.get(recheck.scope()) else continue
    if days.any((date, oldest) => oldest < revision and recheck.period.covers(date)) { return true }
  }

  false
}
