// Finds out whether a statement would make a fund its own owner.
import graph
import time { Date }
import ./evidence { Papers }
import ./paper { Circle, Paper }
import ./statement { Holding }
import ./terms { Period }

// Returns the first day on which this paper and the statements in force lead back to its fund. Two
// funds may hold each other at different times, and papers that aren't approved don't count.
pub fn find(papers: Papers, paper: Paper) -> Circle? {
  :statement(statement) = paper.content else return none
  for day in days_to_try(papers, paper.fund, statement.funds, paper.period) {
    if holder_leading_back(papers, paper.fund, statement.funds, day) is some(holder) {
      return Circle { holder, on: day }
    }
  }

  none
}

// A circle can only begin with the period, or on a day when a statement further down starts or
// stops applying. Usually those don't lead back to the fund even if their dates are ignored, and
// then no day needs trying.
fn days_to_try(papers: Papers, fund: Str, holders: [Holding], period: Period) -> List<Date> {
  var days = Set.of([period.from])
  reached = graph.reachable<Text>(holders.map(holding => holding.code), below => {
    var next = Set<Text>()
    if below == fund { return [] }
    for paper in evidence.statements_during(papers, below, period) {
      days.add(paper.period.from)
      if paper.period.through.plus_days(1) is some(day_after) { days.add(day_after) }
      :statement(statement) = paper.content else panic("it was found as a statement")
      for holding in statement.funds { next.add(holding.code) }
    }

    next.keys()
  })

  if reached.has(fund) { days.keys().filter(day => period.covers(day)).sorted() } else { [] }
}

fn holder_leading_back(papers: Papers, fund: Str, holders: [Holding], day: Date) -> Text? {
  // A fund that one holder has reached needn't be tried for the next.
  var seen = Set<Text>()
  for holder in holders {
    var waiting: List<Text> = [holder.code]
    while waiting.pop() is some(below) {
      if below == fund { return holder.code }
      if seen.has(below) { continue }
      seen.add(below)
      statement = evidence.statement_on(papers, below, day) else continue
      for holding in statement.funds { waiting.push(holding.code) }
    }
  }

  none
}
