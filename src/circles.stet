// Finds out whether a statement would make a fund its own owner.
part proofs/circles

import time { Date }
import ./entitlement
import ./evidence { Papers }
import ./ownership { Steps, leads_within }
import ./paper { Circle, Paper }
import ./statement { Holding }
import ./terms { Period }

// Returns the first day on which this paper and the statements in force lead back to its fund. Two
// funds may hold each other at different times, and papers that aren't approved don't count.
pub fn find(papers: Papers, paper: Paper) -> Circle? {
  claim (result is not none) == ownership.is_circular(papers, paper)
  claim if result is some(circle) {
    paper.period.from <= circle.on <= paper.period.through
      and paper.content is :statement(sent)
      and sent.funds.any(holding => holding.code == circle.holder)
      and ownership.leads_to(papers, circle.holder, paper.fund, circle.on)
  }

  :statement(statement) = paper.content else return none
  days = days_to_try(papers, paper.fund, statement.funds, paper.period)
  for day in days {
    if holder_leading_back(papers, paper.fund, statement.funds, day) is some(holder) {
      return Circle { holder, on: day }
    }
  }

  none
}

// A circle can only begin with the period, or on a day when a statement further down starts or
// stops applying. Usually those don't lead back to the fund even if their dates are ignored, and
// then no day needs trying.
fn days_to_try(papers: Papers, fund: Str, holders: [Holding], period: Period) -> List<Date> {
  claim every day in result { period.covers(day) }
  claim every date: Date {
    if period.covers(date) and lead_back(papers, fund, holders, date) {
      any day in result { lead_back(papers, fund, holders, day) }
    }
  }

  reached = funds_below(papers, fund, holders, period)
  if not reached.has(fund) {
    prove every date: Date {
      if period.covers(date) { not lead_back(papers, fund, holders, date) }
    } by {
      none_leads_out(papers, reached, fund, holders, date)
    }

    return []
  }

  days = days_of_change(papers, reached, fund, period)
  prove every date: Date {
    if period.covers(date) and lead_back(papers, fund, holders, date) {
      any day in days { period.covers(day) and lead_back(papers, fund, holders, day) }
    }
  } by {
    some_day_will_do(papers, reached, fund, holders, period, days, date)
  }

  days.keys().filter(day => period.covers(day)).sorted()
}

// The funds that the holders lead to if dates within the period are ignored, stopping at `fund`.
fn funds_below(papers: Papers, fund: Str, holders: [Holding], period: Period) -> Set<Text> {
  claim every holding in holders { result.has(holding.code) }
  claim is_closed_during(papers, result, fund, period)

  var reached = Set<Text>(), waiting: List<Text> = holders.map(holding => holding.code)
  while waiting.pop() is some(below) {
    invariant every holding in holders { reached.has(holding.code) or waiting.has(holding.code) }
    invariant every code in reached {
      code == fund or every holder: Text {
        if names(papers, code, holder, period) { reached.has(holder) or waiting.has(holder) }
      }
    }

    if reached.has(below) { continue }
    reached.add(below)
    if below != fund { waiting.append(funds_named(papers, below, period)) }
  }

  reached
}

// The funds that this one holds for at any time in the period.
fn funds_named(papers: Papers, fund: Str, period: Period) -> List<Text> {
  claim every holder: Text {
    if names(papers, fund, holder, period) { result.has(holder) }
  }

  var named = Set<Text>()
  statements = evidence.statements_during(papers, fund, period)
  for at, paper in statements {
    invariant every holder: Text {
      if any i in 0..at { lists(statements[i], holder) } { named.has(holder) }
    }

    :statement(statement) = paper.content else panic("it was found as a statement")
    spec earlier = named
    for done, holding in statement.funds {
      invariant every code in earlier { named.has(code) }
      invariant every i in 0..done { named.has(statement.funds[i].code) }

      named.add(holding.code)
    }
  }

  named.keys()
}

// The period's first day, and each on which a statement of a fund below starts or stops applying.
fn days_of_change(papers: Papers, reached: Set<Text>, fund: Str, period: Period) -> Set<Date> {
  claim result.has(period.from)
  claim every below in reached {
    below == fund or has_changes_of(papers, result, below, period)
  }

  var days = Set.of([period.from])
  for below in reached {
    invariant days.has(period.from)
    invariant every code in reached {
      code == fund or _rest.has(code) or has_changes_of(papers, days, code, period)
    }

    if below == fund { continue }
    statements = evidence.statements_during(papers, below, period)
    spec earlier = days
    for at, paper in statements {
      invariant every day in earlier { days.has(day) }
      invariant every i in 0..at { has_ends(days, statements[i].period) }

      days.add(paper.period.from)
      if paper.period.through.plus_days(1) is some(day_after) { days.add(day_after) }
    }
  }

  days
}

fn holder_leading_back(papers: Papers, fund: Str, holders: [Holding], day: Date) -> Text? {
  claim if result is some(code) {
    holders.any(holder => holder.code == code) and ownership.leads_to(papers, code, fund, day)
  }

  claim if result is none { not lead_back(papers, fund, holders, day) }

  // A fund that one holder has reached needn't be tried for the next.
  var seen = Set<Text>()
  for at, holder in holders {
    invariant not seen.has(fund) and is_closed(papers, seen, fund, day)
    invariant every i in 0..at { seen.has(holders[i].code) }

    var waiting: List<Text> = [holder.code]
    while waiting.pop() is some(below) {
      invariant not seen.has(fund)
      invariant every i in 0..at { seen.has(holders[i].code) }
      invariant seen.has(holder.code) or waiting.has(holder.code)
      invariant every code in waiting { ownership.leads_to(papers, holder.code, code, day) }
      invariant every code in seen {
        if entitlement.holders(papers, code, day) is some(statement) {
          every holding in statement.funds { seen.has(holding.code) or waiting.has(holding.code) }
        }
      }

      if below == fund { return holder.code }
      if seen.has(below) { continue }
      seen.add(below)
      statement = evidence.statement_on(papers, below, day) else continue
      prove every holding in statement.funds {
        ownership.leads_to(papers, holder.code, holding.code, day)
      } by {
        ownership.leads_further(papers, holder.code, below, holding.code, day)
      }

      waiting.append(statement.funds.map(holding => holding.code))
    }
  }

  proof none_leads_out(papers, seen, fund, holders, day)
  none
}
