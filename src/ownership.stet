// What it means for a fund to own itself. Only claims use these, and they call none of the search
// in circles.stet.
part proofs/ownership

import time { Date }
import ./entitlement { Topic }
import ./evidence { Papers }
import ./paper { Paper }

// A number of statements to follow, with no limit on its size.
pub spec data Steps { count: Int }

// The statements in force lead from `fund` down to `goal`, through at most this many of them.
pub spec fn leads_within(papers: Papers, fund: Str, goal: Str, date: Date, steps: Int) -> Bool {
  decreases max(steps, 0)

  if fund == goal { return true }
  if steps <= 0 { return false }
  statement = entitlement.holders(papers, fund, date) else return false
  any holding in statement.funds { leads_within(papers, holding.code, goal, date, steps - 1) }
}

pub spec fn leads_to(papers: Papers, fund: Str, goal: Str, date: Date) -> Bool {
  any steps: Steps { leads_within(papers, fund, goal, date, steps.count) }
}

// On one of its days, one of this statement's holders leads back to its fund.
pub spec fn is_circular(papers: Papers, paper: Paper) -> Bool {
  paper.content is :statement(statement) and any date: Date {
    paper.period.from <= date <= paper.period.through
      and any holding in statement.funds { leads_to(papers, holding.code, paper.fund, date) }
  }
}

pub spec fn has_no_circle(papers: Papers) -> Bool {
  opaque
  every date: Date {
    every fund: Text {
      every holder: Text {
        if entitlement.holds_for_fund(papers, fund, holder, date) {
          not leads_to(papers, holder, fund, date)
        }
      }
    }
  }
}

// The change is to this paper alone. It's new or keeps what it says, no approval or rejection is
// taken back, and if it's now approved then it isn't circular.
pub spec fn is_safe_review(before: Papers, after: Papers, id: Text) -> Bool {
  after.differs_only_at(before, id)
    and after.row(id) is some(now)
    and (now.approved is none or now.rejected is not none or not is_circular(before, now))
    and match before.row(id) {
      none => true
      some(was) => was.fund == now.fund
        and was.period == now.period
        and identical(was.content, now.content)
        and (was.approved is none or now.approved is not none)
    }
}

pub spec fn is_safe_change(before: Papers, after: Papers) -> Bool {
  identical(before, after) or any id: Text { is_safe_review(before, after, id) }
}

pub proof fn safe_change_makes_no_circle(before: Papers, after: Papers) {
  claim if has_no_circle(before) and is_safe_change(before, after) { has_no_circle(after) }

  prove every id: Text {
    if has_no_circle(before) and is_safe_review(before, after, id) { has_no_circle(after) }
  } by {
    review_makes_no_circle(before, after, id)
  }
}
