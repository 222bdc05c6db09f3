// A saved breakdown is right for the papers and rates as they are now, or else its payment is void
// or has a recheck pending. Only claims use these. `State.rules` has every change meet
// `is_safe_change`.
part proofs/freshness

import time { Date }
import ./breakdown { Dividend, Line }
import ./entitlement { Topic }
import ./evidence { Papers }
import ./money { Amount }
import ./paper { Paper }
import ./payment { Payment }
import ./rates { RateTables, Rates }
import ./recheck { Recheck, Rechecks }
import ./state { State }

pub spec fn is_current(papers: Papers, tables: RateTables, paid: Payment, lines: [Line]) -> Bool {
  any table: Rates {
    rates.applies(tables, paid.country, paid.dividend.date, table)
      and entitlement.is_breakdown(papers, table, paid.dividend, lines)
  }
}

pub spec fn is_for(recheck: Recheck, paid: Payment) -> Bool {
  if paid.voided is not none { return false }
  recheck.period.from <= paid.dividend.date <= recheck.period.through and match recheck.cause {
    :paper(paper) => paid.funds.has(paper.fund)
    :rates(table) => paid.country == table.country
  }
}

pub spec fn is_pending(rechecks: Rechecks, paid: Payment) -> Bool {
  any revision: Int {
    revision > paid.revision and rechecks.row(revision) is some(recheck) and is_for(recheck, paid)
  }
}

// A paper's recheck finds a payment by its `funds`, so they have to be all that its lines name.
pub spec fn has_all_funds(funds: Set<Text>, lines: [Line]) -> Bool {
  every line in lines {
    every fund in line.branch { funds.has(fund) }
  }
}

spec fn is_fresh_or_pending(state: State, reference: Text) -> Bool {
  paid = state.payments.row(reference) else return true
  if paid.voided is not none { return true }
  lines = state.saved_lines(reference) else return false
  paid.revision <= state.revision
    and has_all_funds(paid.funds, lines)
    and (is_pending(state.rechecks, paid) or is_current(state.papers, state.rates, paid, lines))
}

pub spec fn is_fresh(state: State) -> Bool {
  every reference: Text { is_fresh_or_pending(state, reference) }
}

pub proof fn new_state_is_fresh() { claim is_fresh(State {}) }

// This isn't proved, since a proof can't follow the index that a recheck walks. It's checked on
// every change, by the rule "a recheck passes no payment that still needs it".
spec fn no_recheck_ends_early(before: State, after: State) -> Bool {
  every revision: Int {
    if before.rechecks.row(revision) is some(ended) and after.rechecks.row(revision) is none {
      every reference: Text {
        if after.payments.row(reference) is some(paid) and is_for(ended, paid) {
          paid.revision >= revision
        }
      }
    }
  }
}

pub proof fn safe_change_stays_fresh(before: State, after: State) {
  require is_fresh(before)
    and is_safe_change(before, after)
    and no_recheck_ends_early(before, after)
  claim is_fresh(after)

  prove every reference: Text { is_fresh_or_pending(after, reference) } by {
    payment_stays_fresh(before, after, reference)
  }
}

// ## What a change may do

pub spec fn is_safe_change(before: State, after: State) -> Bool {
  after.revision >= before.revision
    and schedules_for_papers(before, after)
    and schedules_for_rates(before, after)
    and keeps_scopes(before.rechecks, after.rechecks)
    and saves_only_current(before, after)
}

// A payment is pending for, and its correction names, only the rechecks that cover its date.
pub spec fn tables_keep_to_their_days(before: State, after: State) -> Bool {
  every revision: Int {
    if before.rechecks.row(revision) is none
        and after.rechecks.row(revision) is some(new)
        and new.cause is :rates(table) {
      every date: Date {
        if new.period.from <= date <= new.period.through {
          rates.lasts_to(after.rates, table.country, table.from, date)
        }
      }
    }
  }
}

spec fn new_recheck(before: State, after: State) -> Recheck? {
  if after.revision > before.revision { after.rechecks.row(after.revision) } else { none }
}

// A paper that's approved, before the change or after it, gets a recheck for its fund and days.
spec fn schedules_for_papers(before: State, after: State) -> Bool {
  every id: Text {
    identical(before.papers.row(id), after.papers.row(id))
      or (is_rechecked(before.papers.row(id), new_recheck(before, after))
        and is_rechecked(after.papers.row(id), new_recheck(before, after)))
  }
}

spec fn is_rechecked(row: Paper?, new: Recheck?) -> Bool {
  paper = row else return true
  paper.approved is none
    or (new is some(recheck)
      and recheck.cause is :paper(cause)
      and cause.fund == paper.fund
      and recheck.period == paper.period)
}

spec fn schedules_for_rates(before: State, after: State) -> Bool {
  every country: Text {
    every from: Date {
      identical(before.rates.row((country, from)), after.rates.row((country, from)))
        or (new_recheck(before, after) is some(recheck)
          and recheck.cause is :rates(cause)
          and cause.country == country
          and every date: Date {
            if rates.lasts_to(before.rates, country, from, date) {
              recheck.period.from <= date <= recheck.period.through
            }
          })
    }
  }
}

spec fn keeps_scopes(before: Rechecks, after: Rechecks) -> Bool {
  every revision: Int {
    if before.row(revision) is some(was) and after.row(revision) is some(now) {
      was.cause == now.cause and was.period == now.period
    }
  }
}

spec fn saves_only_current(before: State, after: State) -> Bool {
  every reference: Text {
    (identical(before.payments.row(reference), after.payments.row(reference))
        and identical(before.breakdowns.row(reference), after.breakdowns.row(reference)))
      or is_newly_worked_out(after, reference)
      or after.payments.row(reference)?.voided is not none
  }
}

spec fn is_newly_worked_out(state: State, reference: Text) -> Bool {
  state.payments.row(reference) is some(paid)
    and state.saved_lines(reference) is some(lines)
    and paid.revision == state.revision
    and has_all_funds(paid.funds, lines)
    and is_current(state.papers, state.rates, paid, lines)
    and entitlement.is_split_within_limits(state.papers, paid.dividend, lines)
}
