// Whether any of a batch of payments has a recheck pending. Asking about each of them would take
// seconds while a few thousand rechecks wait, even if those are all for other payments.
import time { Date }
import ./freshness
import ./payment { Payment }
import ./recheck { Recheck, Rechecks }

type Scope = fund(Text) | country(Text)

fn scope_of(recheck: Recheck) -> Scope {
  match recheck.cause {
    :paper(paper) => :fund(paper.fund)
    :rates(table) => :country(table.country)
  }
}

// It keeps the oldest revision that one of its payments reflects, for each scope and day.
pub type Batch { oldest: Map<Scope, Map<Date, Int>> = Map() }

pub fn Batch.new() -> Batch { Batch {} }

spec fn Batch.reaches(self, scope: Scope, date: Date, revision: Int) -> Bool {
  @oldest.get(scope) is some(days) and days.get(date) is some(oldest) and oldest <= revision
}

pub spec fn Batch.has(self, paid: Payment) -> Bool {
  paid.voided is not none
    or (@reaches(:country(paid.country), paid.dividend.date, paid.revision)
      and every fund in paid.funds { @reaches(:fund(fund), paid.dividend.date, paid.revision) })
}

spec fn Batch.includes(self, other: Batch) -> Bool {
  every scope: Scope {
    every date: Date {
      every revision: Int {
        if other.reaches(scope, date, revision) { @reaches(scope, date, revision) }
      }
    }
  }
}

pub fn Batch.add(edit self, paid: Payment) {
  claim @has(paid)
  claim every other: Payment {
    if (old self).has(other) { @has(other) }
  }

  if paid.is_void() { return }
  @note(:country(paid.country), paid.dividend.date, paid.revision)
  for fund in paid.funds { @note(:fund(fund), paid.dividend.date, paid.revision) }
}

fn Batch.note(edit self, scope: Scope, date: Date, revision: Int) {
  claim @reaches(scope, date, revision) and @includes(old self)

  edit days = @oldest.get_or_insert(scope, Map())
  days[date] = min(days.get(date) else revision, revision)
}

pub fn Batch.is_pending(self, rechecks: Rechecks) -> Bool {
  claim every paid: Payment {
    if @has(paid) and freshness.is_pending(rechecks, paid) { result }
  }

  for row in rechecks.all() {
    invariant every paid: Payment {
      every revision: Int {
        if @has(paid)
            and revision > paid.revision
            and rechecks.row(revision) is some(recheck)
            and freshness.is_for(recheck, paid) {
          _rest.rows_left().has(revision)
        }
      }
    }

    (revision, recheck) = (row.key(), row.value())
    days = @oldest.get(scope_of(recheck)) else continue
    if days.any((date, oldest) => oldest < revision and recheck.period.covers(date)) { return true }
  }

  false
}
