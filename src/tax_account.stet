// Every cent is filed once, and what's due to a country adds up to the tax that's filed with it.
// Only claims use these, and they call none of filing.stet. `State.rules` has every change meet
// `is_safe_change`.
import time { Date }
import ./filing { Entry, Filings, Key, Totals }
import ./freshness
import ./payment { Payment }
import ./state { State }

pub spec fn considers(key: Key, through: Date, paid: Payment) -> Bool {
  paid.country == key.0 and paid.currency == key.1 and paid.dividend.date <= through
}

// A void payment counts as zero.
pub spec fn gross_of(paid: Payment) -> Int {
  if paid.voided is none { paid.dividend.gross } else { 0 }
}

pub spec fn tax_of(paid: Payment) -> Int {
  if paid.voided is none { paid.tax } else { 0 }
}

pub spec fn gross_for(entries: [Entry], reference: Str) -> Int {
  entries.sum(entry => if entry.payment == reference { entry.gross } else { 0 })
}

pub spec fn tax_for(entries: [Entry], reference: Str) -> Int {
  entries.sum(entry => if entry.payment == reference { entry.tax } else { 0 })
}

pub spec fn gross_reported(state: State, reference: Str) -> Int {
  state.reported.row(reference)?.gross else 0
}

pub spec fn tax_reported(state: State, reference: Str) -> Int {
  state.reported.row(reference)?.tax else 0
}

// ## What a change may do

// The entries make up just what's still to be reported of each payment that the filing considers.
pub spec fn are_differences(state: State, key: Key, through: Date, entries: [Entry]) -> Bool {
  every reference: Text {
    if state.payments.row(reference) is some(paid) and considers(key, through, paid) {
      gross_for(entries, reference) == gross_of(paid) - gross_reported(state, reference)
        and tax_for(entries, reference) == tax_of(paid) - tax_reported(state, reference)
    } else {
      gross_for(entries, reference) == 0 and tax_for(entries, reference) == 0
    }
  }
}

pub spec fn none_is_pending(state: State, key: Key, through: Date) -> Bool {
  every reference: Text {
    if state.payments.row(reference) is some(paid) and considers(key, through, paid) {
      not freshness.is_pending(state.rechecks, paid)
    }
  }
}

pub spec fn adds_up(totals: Totals, entries: [Entry]) -> Bool {
  totals.gross == entries.sum(entry => entry.gross)
    and totals.tax == entries.sum(entry => entry.tax)
}

// The tax is met by the credit and then by what's due. Nothing is due while there's credit left.
pub spec fn carries_credit(filings: Filings, key: Key, totals: Totals) -> Bool {
  totals.due - totals.credit_after == totals.tax - totals.credit_before
    and min(totals.due, totals.credit_after) == 0
    and if key.2 == 1 {
      totals.credit_before == 0
    } else {
      key.2 > 1
        and filings.row((key.0, key.1, key.2 - 1)) is some(previous)
        and totals.credit_before == previous.totals.credit_after
    }
}

pub spec fn books(before: State, after: State, entries: [Entry]) -> Bool {
  every reference: Text {
    gross_reported(after, reference)
        == gross_reported(before, reference) + gross_for(entries, reference)
      and tax_reported(after, reference)
        == tax_reported(before, reference) + tax_for(entries, reference)
  }
}

// The change adds the filing with this key, and does nothing else.
pub spec fn makes_filing(before: State, after: State, key: Key) -> Bool {
  identical(after, State {
    ..before,
    filings: after.filings,
    entries: after.entries,
    reported: after.reported,
  })
    and before.filings.row(key) is none
    and before.entries.row(key) is none
    and after.filings.differs_only_at(before.filings, key)
    and after.entries.differs_only_at(before.entries, key)
    and after.filings.row(key) is some(made)
    and after.entries.row(key) is some(entries)
    and none_is_pending(before, key, made.through)
    and are_differences(before, key, made.through, entries)
    and adds_up(made.totals, entries)
    and carries_credit(before.filings, key, made.totals)
    and books(before, after, entries)
}

pub spec fn is_safe_change(before: State, after: State) -> Bool {
  (identical(before.filings, after.filings)
      and identical(before.entries, after.entries)
      and identical(before.reported, after.reported))
    or any key: Key { makes_filing(before, after, key) }
}

// ## Every cent is filed once

spec fn gross_filed(state: State, reference: Text) -> Int {
  state.entries.sum(entries => gross_for(entries, reference))
}

spec fn tax_filed(state: State, reference: Text) -> Int {
  state.entries.sum(entries => tax_for(entries, reference))
}

// What's kept for each payment is the sum of its entries, over all filings.
pub spec fn is_booked(state: State) -> Bool {
  every reference: Text {
    gross_reported(state, reference) == gross_filed(state, reference)
      and tax_reported(state, reference) == tax_filed(state, reference)
  }
}

// This is also so of a store from before there were filings, whatever payments it has.
pub proof fn unfiled_state_is_booked(state: State) {
  require state.entries.contents().size() == 0 and state.reported.contents().size() == 0
  claim is_booked(state)
}

pub proof fn safe_change_stays_booked(before: State, after: State) {
  require is_booked(before) and is_safe_change(before, after)
  claim is_booked(after)
}

pub proof fn every_cent_is_filed_once(before: State, after: State, key: Key, reference: Text) {
  require is_booked(before) and freshness.is_fresh(before) and makes_filing(before, after, key)
  claim if after.filings.row(key) is some(made)
      and after.payments.row(reference) is some(paid)
      and considers(key, made.through, paid) {
    if paid.voided is none {
      gross_filed(after, reference) == paid.dividend.gross
        and tax_filed(after, reference) == paid.tax
        and after.saved_lines(reference) is some(lines)
        and freshness.is_current(after.papers, after.rates, paid, lines)
    } else {
      gross_filed(after, reference) == 0 and tax_filed(after, reference) == 0
    }
  }
}

// ## All that was due, less the last credit, is all the tax filed

pub spec fn is_chained(filings: Filings) -> Bool {
  every key: Key {
    if filings.row(key) is some(made) { carries_credit(filings, key, made.totals) }
  }
}

pub proof fn new_state_is_chained() { claim is_chained(State {}.filings) }

pub proof fn safe_change_stays_chained(before: State, after: State) {
  require is_chained(before.filings) and is_safe_change(before, after)
  claim is_chained(after.filings)
}

spec fn due_up_to(filings: Filings, country: Text, currency: Text, number: Int) -> Int {
  decreases max(number, 0)

  if number < 1 { return 0 }
  due_up_to(filings, country, currency, number - 1)
    + (filings.row((country, currency, number))?.totals.due else 0)
}

spec fn tax_up_to(filings: Filings, country: Text, currency: Text, number: Int) -> Int {
  decreases max(number, 0)

  if number < 1 { return 0 }
  tax_up_to(filings, country, currency, number - 1)
    + (filings.row((country, currency, number))?.totals.tax else 0)
}

pub proof fn dues_balance(filings: Filings, country: Text, currency: Text, number: Int) {
  require is_chained(filings)
  claim if filings.row((country, currency, number)) is some(last) {
    due_up_to(filings, country, currency, number) - last.totals.credit_after
      == tax_up_to(filings, country, currency, number)
  }

  decreases max(number, 0)

  if number > 1 { dues_balance(filings, country, currency, number - 1) }
}
