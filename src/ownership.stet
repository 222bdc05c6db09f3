// What it means for a fund to own itself. Only claims use these, and they call none of the search
// in circles.stet.
import time { Date }
import ./entitlement
import ./evidence { Papers }
import ./paper { Paper }

// A number of statements to follow, with no limit on its size.
pub spec data Steps { count: Int }

// The statements in force lead from `fund` down to `goal`, through at most this many of them.
pub spec fn leads_within(papers: Papers, fund: Str, goal: Str, date: Date, steps: Int) -> Bool {
  decreases max(steps, 0)

  if fund == goal { return true }
  if steps <= 0 { return false }
  statement = entitlement.holders(papers, fund, date) else return false
  any holding in statement.funds { leads_within(papers, holding.code, goal, date, steps - 1) }
}

pub spec fn leads_to(papers: Papers, fund: Str, goal: Str, date: Date) -> Bool {
  any steps: Steps { leads_within(papers, fund, goal, date, steps.count) }
}

// On one of its days, one of this statement's holders leads back to its fund.
pub spec fn is_circular(papers: Papers, paper: Paper) -> Bool {
  paper.content is :statement(statement) and any date: Date {
    paper.period.from <= date <= paper.period.through
      and any holding in statement.funds { leads_to(papers, holding.code, paper.fund, date) }
  }
}

pub proof fn leads_if_within(papers: Papers, fund: Str, goal: Str, date: Date, steps: Steps) {
  require leads_within(papers, fund, goal, date, steps.count)
  claim leads_to(papers, fund, goal, date)
}

pub proof fn leads_to_itself(papers: Papers, fund: Str, date: Date) {
  claim leads_to(papers, fund, fund, date)

  leads_if_within(papers, fund, fund, date, Steps { count: 0 })
}

proof fn leads_further_within(
  papers: Papers,
  top: Str,
  fund: Str,
  holder: Str,
  date: Date,
  steps: Int,
) {
  require leads_within(papers, top, fund, date, steps)
  require entitlement.holds_for_fund(papers, fund, holder, date)
  claim leads_within(papers, top, holder, date, max(steps, 0) + 1)
  decreases max(steps, 0)

  if top != fund and entitlement.holders(papers, top, date) is some(statement) {
    prove every holding in statement.funds {
      if leads_within(papers, holding.code, fund, date, steps - 1) {
        leads_within(papers, holding.code, holder, date, steps)
      }
    } by {
      leads_further_within(papers, holding.code, fund, holder, date, steps - 1)
    }
  }
}

pub proof fn leads_further(papers: Papers, top: Str, fund: Str, holder: Str, date: Date) {
  require leads_to(papers, top, fund, date)
    and entitlement.holds_for_fund(papers, fund, holder, date)
  claim leads_to(papers, top, holder, date)

  prove every steps: Steps {
    if leads_within(papers, top, fund, date, steps.count) { leads_to(papers, top, holder, date) }
  } by {
    leads_further_within(papers, top, fund, holder, date, steps.count)
    leads_if_within(papers, top, holder, date, Steps { count: max(steps.count, 0) + 1 })
  }
}
