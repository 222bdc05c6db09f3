// Finds out whether a statement would make a fund its own owner.
part proofs/circles

import time { Date }
import ./entitlement
import ./evidence { History, Papers }
import ./ownership { Steps, leads_within }
import ./paper { Circle, Paper }
import ./statement { Holding }
import ./terms { Period }

// Returns the first day on which this paper and the statements in force lead back to its fund. Two
// funds may hold each other at different times, and papers that aren't approved don't count.
pub fn find(papers: Papers, paper: Paper) -> Circle? {
  claim (result is not none) == ownership.is_circular(papers, paper)
  claim if result is some(circle) {
    paper.period.from <= circle.on <= paper.period.through
      and paper.content is :statement(sent)
      and sent.funds.any(holding => holding.code == circle.holder)
      and ownership.leads_to(papers, circle.holder, paper.fund, circle.on)
  }

  :statement(statement) = paper.content else return none
  Paper { fund, period, .. } = paper

  // Usually the funds below don't lead back even if dates are ignored, and no day needs trying.
  reached = funds_below(papers, fund, statement.funds, period)
  if not reached.has(fund) {
    prove every date: Date {
      if period.covers(date) { not lead_back(papers, fund, statement.funds, date) }
    } by {
      none_leads_out(papers, reached, fund, statement.funds, date)
    }

    return none
  }

  // Each day is searched upward, since few of the funds below are ever above as well.
  links = Links(papers, reached, fund, period)
  holders = Set.of(statement.funds.map(holding => holding.code))
  days = days_to_try(papers, reached, fund, statement.funds, period)
  for at, day in days {
    invariant every i in 0..at { not lead_back(papers, fund, statement.funds, days[i]) }

    above = links.funds_above(fund, day)
    if above.keys().filter(code => holders.has(code)).min() is some(holder) {
      return Circle { holder, on: day }
    }

    proof none_is_above(papers, reached, above, fund, statement.funds, day)
  }

  none
}

// A circle can only begin with the period, or on a day when a statement further down starts or
// stops applying.
fn days_to_try(
  papers: Papers,
  reached: Set<Text>,
  fund: Str,
  holders: [Holding],
  period: Period,
) -> List<Date> {
  proved require is_closed_during(papers, reached, fund, period)
  proved require every holding in holders { reached.has(holding.code) }
  claim every day in result { period.covers(day) }
  claim every date: Date {
    if period.covers(date) and lead_back(papers, fund, holders, date) {
      any day in result { lead_back(papers, fund, holders, day) }
    }
  }

  days = days_of_change(papers, reached, fund, period)
  prove every date: Date {
    if period.covers(date) and lead_back(papers, fund, holders, date) {
      any day in days { period.covers(day) and lead_back(papers, fund, holders, day) }
    }
  } by {
    some_day_will_do(papers, reached, fund, holders, period, days, date)
  }

  days.keys().filter(day => period.covers(day)).sorted()
}

// The funds that the holders lead to if dates within the period are ignored, stopping at `fund`.
fn funds_below(papers: Papers, fund: Str, holders: [Holding], period: Period) -> Set<Text> {
  claim every holding in holders { result.has(holding.code) }
  claim is_closed_during(papers, result, fund, period)

  var reached = Set<Text>(), waiting: List<Text> = holders.map(holding => holding.code)
  while waiting.pop() is some(below) {
    invariant every holding in holders { reached.has(holding.code) or waiting.has(holding.code) }
    invariant every code in reached {
      code == fund or every holder: Text {
        if names(papers, code, holder, period) { reached.has(holder) or waiting.has(holder) }
      }
    }

    if reached.has(below) { continue }
    reached.add(below)
    if below != fund { waiting.append(funds_named(papers, below, period)) }
  }

  reached
}

// The funds that this one holds for at any time in the period.
fn funds_named(papers: Papers, fund: Str, period: Period) -> List<Text> {
  claim every holder: Text {
    if names(papers, fund, holder, period) { result.has(holder) }
  }

  var named = Set<Text>()
  statements = evidence.statements_during(papers, fund, period)
  for at, paper in statements {
    invariant every holder: Text {
      if any i in 0..at { lists(statements[i], holder) } { named.has(holder) }
    }

    :statement(statement) = paper.content else panic("it was found as a statement")
    spec earlier = named
    for done, holding in statement.funds {
      invariant every code in earlier { named.has(code) }
      invariant every i in 0..done { named.has(statement.funds[i].code) }

      named.add(holding.code)
    }
  }

  named.keys()
}

// The period's first day, and each on which a statement of a fund below starts or stops applying.
fn days_of_change(papers: Papers, reached: Set<Text>, fund: Str, period: Period) -> Set<Date> {
  claim result.has(period.from)
  claim every below in reached {
    below == fund or has_changes_of(papers, result, below, period)
  }

  var days = Set.of([period.from])
  for below in reached {
    invariant days.has(period.from)
    invariant every code in reached {
      code == fund or _rest.has(code) or has_changes_of(papers, days, code, period)
    }

    if below == fund { continue }
    statements = evidence.statements_during(papers, below, period)
    spec earlier = days
    for at, paper in statements {
      invariant every day in earlier { days.has(day) }
      invariant every i in 0..at { has_ends(days, statements[i].period) }

      days.add(paper.period.from)
      if paper.period.through.plus_days(1) is some(day_after) { days.add(day_after) }
    }
  }

  days
}

// The statements of the funds that were reached, read once for all the days. `named_by` has, for
// each holder, the funds that name it at some time in the period.
data Links { papers: read Papers, histories: Map<Text, History>, named_by: Map<Text, List<Text>> }

fn Links.new(papers: Papers, reached: Set<Text>, fund: Str, period: Period) -> Links {
  claim identical(result.papers, papers) and are_true(result.histories, papers)
  claim every code in reached {
    code == fund or has_links_of(result.named_by, papers, code, period)
  }

  var histories = Map<Text, History>(), named_by = Map<Text, List<Text>>()
  for code in reached {
    invariant are_true(histories, papers)

    if code == fund { continue }
    histories[code] = History(papers, code)
    add_links(edit named_by, code, funds_named(papers, code, period))
  }

  Links { papers, histories, named_by }
}

fn add_links(edit named_by: Map<Text, List<Text>>, fund: Str, holders: [Text]) {
  claim every holder in holders { has_link(named_by, fund, holder) }
  claim keeps_links(old named_by, named_by)

  for at, holder in holders {
    invariant every i in 0..at { has_link(named_by, fund, holders[i]) }
    invariant keeps_links(old named_by, named_by)

    named_by.get_or_insert(holder, []).push(fund)
  }
}

fn Links.holds_for(self, fund: Str, holder: Str, day: Date) -> Bool {
  proved require are_true(@histories, @papers)
  claim result == entitlement.holds_for_fund(@papers, fund, holder, day)

  history = @histories.get(fund) else panic("a fund that names a holder has a history")
  history.statement_on(day) is some(statement)
    and statement.funds.any(holding => holding.code == holder)
}

// The fund, and those that lead to it on this day.
fn Links.funds_above(self, fund: Str, day: Date) -> Set<Text> {
  proved require are_true(@histories, @papers)
  claim result.has(fund)
  claim every code in result { ownership.leads_to(@papers, code, fund, day) }
  claim every code in result { @has_all_over(result, code, day) }

  var above = Set<Text>(), waiting: List<Text> = [fund]
  above.add(fund)
  proof ownership.leads_to_itself(@papers, fund, day)
  while waiting.pop() is some(below) {
    invariant above.has(fund) and every code in waiting { above.has(code) }
    invariant every code in above { ownership.leads_to(@papers, code, fund, day) }
    invariant every code in above { waiting.has(code) or @has_all_over(above, code, day) }

    naming = @named_by.get(below) else continue
    for at, over in naming {
      invariant above.has(fund) and above.has(below) and every code in waiting { above.has(code) }
      invariant every code in above { ownership.leads_to(@papers, code, fund, day) }
      invariant every code in above {
        code == below or waiting.has(code) or @has_all_over(above, code, day)
      }

      invariant every i in 0..at {
        above.has(naming[i]) or not entitlement.holds_for_fund(@papers, naming[i], below, day)
      }

      if not above.has(over) and @holds_for(over, below, day) {
        proof ownership.leads_from_above(@papers, over, below, fund, day)
        above.add(over)
        waiting.push(over)
      }
    }
  }

  above
}
