// A filing reports to one country, in one currency, whatever its earlier filings haven't.
import json { Json }
import time { Date }
import ./payment { Payment }
import ./recheck
import ./state { State }

pub type Kind = new

pub data Entry is Json { payment: Text, date: Date, kind: Kind, gross: Int, tax: Int }

// Ten thousand of the largest payments add up to more than an Int holds.
pub data Totals { gross: i128, tax: i128 }

// A filing that hasn't been made yet.
pub data Draft { through: Date, entries: List<Entry>, totals: Totals, recheck_pending: Bool }

pub fn draft(state: State, country: Str, currency: Str, through: Date) -> Draft {
  var entries = List<Entry>(), recheck_pending = false
  for row in state.payments.all_with_key(it => it.filing, (country, currency)) {
    paid = row.value()
    if paid.dividend.date > through { continue }
    recheck_pending = recheck_pending or recheck.is_pending(state, paid)
    if entry_for(row.key(), paid) is some(entry) { entries.push(entry) }
  }

  entries.sort_by(entry => (entry.date, entry.payment[..]))
  Draft { through, entries, totals: Totals(entries), recheck_pending }
}

fn entry_for(reference: Str, paid: Payment) -> Entry? {
  if paid.is_void() { return none }
  Entry {
    payment: reference,
    date: paid.dividend.date,
    kind: :new,
    gross: paid.dividend.gross,
    tax: paid.tax,
  }
}

fn Totals.new(entries: [Entry]) -> Totals {
  Totals {
    gross: entries.sum(entry => i128(entry.gross)),
    tax: entries.sum(entry => i128(entry.tax)),
  }
}
