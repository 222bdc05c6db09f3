// Facts about where statements lead, and why approving one that isn't circular makes no circle.
part of ownership

pub proof fn leads_if_within(papers: Papers, fund: Str, goal: Str, date: Date, steps: Steps) {
  require leads_within(papers, fund, goal, date, steps.count)
  claim leads_to(papers, fund, goal, date)
}

pub proof fn leads_to_itself(papers: Papers, fund: Str, date: Date) {
  claim leads_to(papers, fund, fund, date)
}

proof fn leads_further_within(
  papers: Papers,
  top: Str,
  fund: Str,
  holder: Str,
  date: Date,
  steps: Int,
) {
  require leads_within(papers, top, fund, date, steps)
  require entitlement.holds_for_fund(papers, fund, holder, date)
  claim leads_within(papers, top, holder, date, max(steps, 0) + 1)
  decreases max(steps, 0)

  if top != fund and entitlement.holders(papers, top, date) is some(statement) {
    prove every holding in statement.funds {
      if leads_within(papers, holding.code, fund, date, steps - 1) {
        leads_within(papers, holding.code, holder, date, steps)
      }
    } by {
      leads_further_within(papers, holding.code, fund, holder, date, steps - 1)
    }
  }
}

pub proof fn leads_further(papers: Papers, top: Str, fund: Str, holder: Str, date: Date) {
  require leads_to(papers, top, fund, date)
    and entitlement.holds_for_fund(papers, fund, holder, date)
  claim leads_to(papers, top, holder, date)

  prove every steps: Steps {
    if leads_within(papers, top, fund, date, steps.count) { leads_to(papers, top, holder, date) }
  } by {
    leads_further_within(papers, top, fund, holder, date, steps.count)
  }
}

pub proof fn leads_from_above(papers: Papers, fund: Str, holder: Str, goal: Str, date: Date) {
  require entitlement.holds_for_fund(papers, fund, holder, date)
    and leads_to(papers, holder, goal, date)
  claim leads_to(papers, fund, goal, date)

  prove every steps: Steps {
    if leads_within(papers, holder, goal, date, steps.count) { leads_to(papers, fund, goal, date) }
  } by {
    prove leads_within(papers, holder, goal, date, max(steps.count, 0))
    leads_if_within(papers, fund, goal, date, Steps { count: max(steps.count, 0) + 1 })
  }
}

// On this day only `changed` may have new holders, and none of its holders used to lead back to it.
spec fn differs_safely(before: Papers, after: Papers, changed: Str, date: Date) -> Bool {
  (every fund: Text {
    fund == changed
      or identical(entitlement.holders(before, fund, date), entitlement.holders(after, fund, date))
  })
    and every holder: Text {
      if entitlement.holds_for_fund(after, changed, holder, date) {
        not leads_to(before, holder, changed, date)
      }
    }
}

// A new path goes through `changed`, so it starts above that fund and ends somewhere that isn't.
proof fn new_path_goes_down(
  before: Papers,
  after: Papers,
  changed: Text,
  from: Text,
  to: Text,
  date: Date,
  steps: Int,
) {
  require differs_safely(before, after, changed, date)
    and leads_within(after, from, to, date, steps)
  claim if leads_to(before, to, changed, date) { leads_to(before, from, changed, date) }
  claim leads_to(before, from, to, date)
    or (leads_to(before, from, changed, date) and not leads_to(before, to, changed, date))
  decreases max(steps, 0)

  if from != to
      and entitlement.holders(after, from, date) is some(statement)
      and statement.funds.first_where(
        holding => leads_within(after, holding.code, to, date, steps - 1)
      ) is some(next) {
    new_path_goes_down(before, after, changed, next.code, to, date, steps - 1)
    if from != changed {
      if leads_to(before, next.code, changed, date) {
        leads_from_above(before, from, next.code, changed, date)
      }
    }
  }
}

proof fn holder_stays_below(
  before: Papers,
  after: Papers,
  changed: Text,
  fund: Text,
  holder: Text,
  date: Date,
) {
  require has_no_circle(before) and differs_safely(before, after, changed, date)
  require entitlement.holds_for_fund(after, fund, holder, date)
  claim not leads_to(after, holder, fund, date)

  if fund != changed and leads_to(before, holder, changed, date) {
    leads_from_above(before, fund, holder, changed, date)
  }

  prove every steps: Steps { not leads_within(after, holder, fund, date, steps.count) } by {
    if leads_within(after, holder, fund, date, steps.count) {
      new_path_goes_down(before, after, changed, holder, fund, date, steps.count)
    }
  }
}

proof fn review_differs_safely(before: Papers, after: Papers, id: Text, now: Paper, date: Date) {
  require has_no_circle(before)
    and is_safe_review(before, after, id)
    and identical(after.row(id), some(now))
  claim differs_safely(before, after, now.fund, date)

  prove every fund: Text {
    if fund != now.fund {
      identical(entitlement.holders(before, fund, date), entitlement.holders(after, fund, date))
    }
  } by {
    entitlement.same_latest(before, after, fund, :holders, date)
  }

  prove identical(entitlement.latest(after, now.fund, :holders, date), some(now))
    or identical(
      entitlement.latest(after, now.fund, :holders, date),
      entitlement.latest(before, now.fund, :holders, date),
    )
  prove every holder: Text {
    if entitlement.holds_for_fund(after, now.fund, holder, date) {
      not leads_to(before, holder, now.fund, date)
    }
  } by {
    cases entitlement.holds_for_fund(before, now.fund, holder, date)
  }
}

proof fn review_makes_no_circle(before: Papers, after: Papers, id: Text) {
  require has_no_circle(before) and is_safe_review(before, after, id)
  claim has_no_circle(after)

  if after.row(id) is some(now) {
    prove every date: Date {
      every fund: Text {
        every holder: Text {
          if entitlement.holds_for_fund(after, fund, holder, date) {
            not leads_to(after, holder, fund, date)
          }
        }
      }
    } by {
      review_differs_safely(before, after, id, now, date)
      holder_stays_below(before, after, now.fund, fund, holder, date)
    }
  }
}
