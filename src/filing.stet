// A filing reports to one country, in one currency, whatever its earlier filings haven't.
import json { Json }
import time { Date }
import server/store
import ./money { Amount }
import ./paper { Signature }
import ./payment { Payment }
import ./pending { Batch }
import ./state { State }

// The country, the currency and the filing's number, which counts from 1.
pub type Key = (Text, Text, Int)

pub data Filing { through: Date, filed: Signature, totals: Totals }

pub type Filings = store.Table<Key, Filing>

// Ten thousand of the largest payments add up to more than an Int holds.
pub data Totals { gross: i128, tax: i128, credit_before: i128, due: i128, credit_after: i128 }

pub type Kind = new | late | correction | void

// `gross` and `tax` are how far the payment's amounts are from what was already filed for it.
pub data Entry is Json { payment: Text, date: Date, kind: Kind, gross: Int, tax: Int }

// What a payment's entries add up to, over all filings.
pub data Reported { gross: Amount = 0, tax: Amount = 0 }

// A filing that hasn't been made yet.
pub data Draft {
  key: Key,
  through: Date,
  entries: List<Entry>,
  totals: Totals,
  recheck_pending: Bool,
}

// Returns none if the previous filing was through a later date.
pub fn draft(state: State, country: Str, currency: Str, through: Date) -> Draft? {
  count = state.filings.count_under((country, currency))
  previous = state.filings.get((country, currency, count))
  if previous is some(last) and through < last.through { return none }

  var entries = List<Entry>(), considered = Batch()
  for row in state.payments.all_with_key(it => it.filing, (country, currency)) {
    (reference, paid) = (row.key(), row.value())
    if paid.dividend.date > through { continue }
    considered.add(paid)
    reported = state.reported.get(reference)
    if entry_for(reference, paid, reported, previous?.through) is some(entry) {
      entries.push(entry)
    }
  }

  entries.sort_by(entry => (entry.date, entry.payment[..]))
  totals = Totals(entries, credit_before: previous?.totals.credit_after else 0)
  recheck_pending = considered.is_pending(state.rechecks)
  Draft { key: (country, currency, count + 1), through, entries, totals, recheck_pending }
}

// `reported` is none if the payment was never filed.
fn entry_for(reference: Str, paid: Payment, reported: Reported?, last_through: Date?) -> Entry? {
  was = reported else Reported {}
  now = if paid.is_void() {
    Reported {}
  } else {
    Reported { gross: paid.dividend.gross, tax: paid.tax }
  }

  if now == was { return none }

  date = paid.dividend.date
  is_late = last_through is some(last) and date <= last
  kind = kind_of(paid.is_void(), was_filed: reported is not none, is_late)
  Entry { payment: reference, date, kind, gross: now.gross - was.gross, tax: now.tax - was.tax }
}

table kind_of(is_void: Bool, was_filed: Bool, is_late: Bool) -> Kind {
  true  | _     | _     => :void
  false | true  | _     => :correction
  false | false | true  => :late
  false | false | false => :new
}

// Countries don't refund, so what was overpaid is carried forward.
fn Totals.new(entries: [Entry], credit_before: i128) -> Totals {
  tax = entries.sum(entry => i128(entry.tax))
  Totals {
    gross: entries.sum(entry => i128(entry.gross)),
    tax,
    credit_before,
    due: max(tax - credit_before, 0),
    credit_after: max(credit_before - tax, 0),
  }
}

// Call this in the change that made the draft.
pub fn save(edit state: State, draft: Draft, filed: Signature) {
  for entry in draft.entries {
    was = state.reported.get(entry.payment) else Reported {}
    state.reported.put(entry.payment, Reported {
      gross: was.gross + entry.gross,
      tax: was.tax + entry.tax,
    })
  }

  state.filings.insert(draft.key, Filing { through: draft.through, filed, totals: draft.totals })
  state.entries.insert(draft.key, draft.entries)
}
