// Whether any of a batch of payments has a recheck pending. Asking about each of them would take
// seconds while a few thousand rechecks wait, even if those are all for other payments.
import time { Date }
import ./payment { Payment }
import ./recheck { Recheck, Rechecks }

type Scope = fund(Text) | country(Text)

fn scope_of(recheck: Recheck) -> Scope {
  match recheck.cause {
    :paper(paper) => :fund(paper.fund)
    :rates(table) => :country(table.country)
  }
}

// It keeps the oldest revision that one of its payments reflects, for each scope and day.
pub type Batch { oldest: Map<Scope, Map<Date, Int>> = Map() }

pub fn Batch.new() -> Batch { Batch {} }

pub fn Batch.add(edit self, paid: Payment) {
  if paid.is_void() { return }
  @note(:country(paid.country), paid.dividend.date, paid.revision)
  for fund in paid.funds { @note(:fund(fund), paid.dividend.date, paid.revision) }
}

fn Batch.note(edit self, scope: Scope, date: Date, revision: Int) {
  edit days = @oldest.get_or_insert(scope, Map())
  days[date] = min(days.get(date) else revision, revision)
}

pub fn Batch.is_pending(self, rechecks: Rechecks) -> Bool {
  for row in rechecks.all() {
    (revision, recheck) = (row.key(), row.value())
    days = @oldest.get(scope_of(recheck)) else continue
    if days.any((date, oldest) => oldest < revision and recheck.period.covers(date)) { return true }
  }

  false
}
