// A filing reports to one country, in one currency, whatever its earlier filings haven't.
import json { Json }
import time { Date }
import server/store
import ./money { Amount }
import ./paper { Signature }
import ./payment { Payment }
import ./pending { Batch }
import ./state { State }
import ./tax_account

// The country, the currency and the filing's number, which counts from 1.
pub type Key = (Text, Text, Int)

pub data Filing { through: Date, filed: Signature, totals: Totals }

pub type Filings = store.Table<Key, Filing>

// Ten thousand of the largest payments add up to more than an Int holds.
pub data Totals { gross: i128, tax: i128, credit_before: i128, due: i128, credit_after: i128 }

pub type Kind = new | late | correction | void

// `gross` and `tax` are how far the payment's amounts are from what was already filed for it.
pub data Entry is Json { payment: Text, date: Date, kind: Kind, gross: Int, tax: Int }

// What a payment's entries add up to, over all filings.
pub data Reported { gross: Amount = 0, tax: Amount = 0 }

// A filing that hasn't been made yet.
pub data Draft {
  key: Key,
  through: Date,
  entries: List<Entry>,
  totals: Totals,
  recheck_pending: Bool,
}

// Returns none if the previous filing was through a later date.
pub fn draft(state: State, country: Str, currency: Str, through: Date) -> Draft? {
  claim if result is some(next) {
    next.key.0 == country
      and next.key.1 == currency
      and next.through == through
      and tax_account.are_differences(state, next.key, through, next.entries)
      and tax_account.adds_up(next.totals, next.entries)
      and tax_account.carries_credit(state.filings, next.key, next.totals)
      and (next.recheck_pending or tax_account.none_is_pending(state, next.key, through))
  }

  count = state.filings.count_under((country, currency))
  key: Key = (country, currency, count + 1)
  previous: Filing? = if count == 0 {
    none
  } else {
    state.filings.get((country, currency, count)) else panic("filings are numbered without a gap")
  }

  if previous is some(last) and through < last.through { return none }

  var entries = List<Entry>(), considered = Batch(state.rechecks)
  for row in state.payments.all_with_key(it => it.filing, (country, currency)) {
    invariant every reference: Text {
      if state.payments.row(reference) is some(paid)
          and tax_account.considers(key, through, paid)
          and not _rest.rows_left().has(reference) {
        tax_account.gross_for(entries, reference)
            == tax_account.gross_of(paid) - tax_account.gross_reported(state, reference)
          and tax_account.tax_for(entries, reference)
            == tax_account.tax_of(paid) - tax_account.tax_reported(state, reference)
          and considered.has(paid)
      } else {
        tax_account.gross_for(entries, reference) == 0
          and tax_account.tax_for(entries, reference) == 0
      }
    }

    (reference, paid) = (row.key(), row.value())
    if paid.dividend.date > through { continue }
    considered.add(paid)
    reported = state.reported.get(reference)
    if entry_for(reference, paid, reported, previous?.through) is some(entry) {
      entries.push(entry)
    }
  }

  entries.sort_by(entry => (entry.date, entry.payment[..]))
  totals = Totals(entries, credit_before: previous?.totals.credit_after else 0)
  recheck_pending = considered.is_pending()
  Draft { key, through, entries, totals, recheck_pending }
}

// `reported` is none if the payment was never filed.
fn entry_for(reference: Str, paid: Payment, reported: Reported?, last_through: Date?) -> Entry? {
  was = reported else Reported {}
  now = if paid.is_void() {
    Reported {}
  } else {
    Reported { gross: paid.dividend.gross, tax: paid.tax }
  }

  if now == was { return none }

  date = paid.dividend.date
  is_late = last_through is some(last) and date <= last
  kind = kind_of(paid.is_void(), was_filed: reported is not none, is_late)
  Entry { payment: reference, date, kind, gross: now.gross - was.gross, tax: now.tax - was.tax }
}

table kind_of(is_void: Bool, was_filed: Bool, is_late: Bool) -> Kind {
  true  | _     | _     => :void
  false | true  | _     => :correction
  false | false | true  => :late
  false | false | false => :new
}

// Countries don't refund, so what was overpaid is carried forward.
fn Totals.new(entries: [Entry], credit_before: i128) -> Totals {
  tax = entries.sum(entry => i128(entry.tax))
  Totals {
    gross: entries.sum(entry => i128(entry.gross)),
    tax,
    credit_before,
    due: max(tax - credit_before, 0),
    credit_after: max(credit_before - tax, 0),
  }
}

// Call this in the change that made the draft.
pub fn save(edit state: State, draft: Draft, filed: Signature) {
  for at, entry in draft.entries {
    invariant tax_account.books(old state, state, draft.entries[..at])

    was = state.reported.get(entry.payment) else Reported {}
    state.reported.put(entry.payment, Reported {
      gross: was.gross + entry.gross,
      tax: was.tax + entry.tax,
    })
  }

  state.filings.insert(draft.key, Filing { through: draft.through, filed, totals: draft.totals })
  state.entries.insert(draft.key, draft.entries)
}
