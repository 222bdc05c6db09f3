// Why the search misses no circle, though it tries only a few days.
part of circles

spec fn lead_back(papers: Papers, fund: Str, holders: [Holding], date: Date) -> Bool {
  any holding in holders { ownership.leads_to(papers, holding.code, fund, date) }
}

// On this day, these funds hold only for each other. The search stops at `goal`, so it's left out.
spec fn is_closed(papers: Papers, funds: Set<Text>, goal: Str, date: Date) -> Bool {
  every fund in funds {
    if fund != goal and entitlement.holders(papers, fund, date) is some(statement) {
      every holding in statement.funds { funds.has(holding.code) }
    }
  }
}

spec fn lists(paper: Paper, holder: Str) -> Bool {
  paper.content is :statement(statement)
    and any holding in statement.funds { holding.code == holder }
}

// Some statement of the fund, at some time in the period, has this holder.
spec fn names(papers: Papers, fund: Str, holder: Str, period: Period) -> Bool {
  any id: Text {
    papers.row(id) is some(paper)
      and evidence.is_statement_during(paper, fund, period)
      and lists(paper, holder)
  }
}

spec fn is_closed_during(papers: Papers, funds: Set<Text>, goal: Str, period: Period) -> Bool {
  every fund in funds {
    fund == goal or every holder: Text {
      if names(papers, fund, holder, period) { funds.has(holder) }
    }
  }
}

spec fn has_ends(days: Set<Date>, period: Period) -> Bool {
  days.has(period.from)
    and if period.through.plus_days(1) is some(next) { days.has(next) } else { true }
}

spec fn has_changes_of(papers: Papers, days: Set<Date>, fund: Str, period: Period) -> Bool {
  every id: Text {
    if papers.row(id) is some(paper) and evidence.is_statement_during(paper, fund, period) {
      has_ends(days, paper.period)
    }
  }
}

proof fn closed_on_each_day(
  papers: Papers,
  funds: Set<Text>,
  goal: Str,
  period: Period,
  date: Date,
) {
  require is_closed_during(papers, funds, goal, period) and period.covers(date)
  claim is_closed(papers, funds, goal, date)
}

proof fn stays_inside(
  papers: Papers,
  funds: Set<Text>,
  fund: Text,
  goal: Str,
  date: Date,
  steps: Int,
) {
  require is_closed(papers, funds, goal, date) and funds.has(fund) and not funds.has(goal)
  claim not leads_within(papers, fund, goal, date, steps)
  decreases max(steps, 0)

  if steps > 0 and entitlement.holders(papers, fund, date) is some(statement) {
    prove every holding in statement.funds {
      not leads_within(papers, holding.code, goal, date, steps - 1)
    } by {
      stays_inside(papers, funds, holding.code, goal, date, steps - 1)
    }
  }
}

proof fn none_leads_out(
  papers: Papers,
  funds: Set<Text>,
  goal: Str,
  holders: [Holding],
  date: Date,
) {
  require is_closed(papers, funds, goal, date) and not funds.has(goal)
  require every holding in holders { funds.has(holding.code) }
  claim not lead_back(papers, goal, holders, date)

  prove every holding in holders { not ownership.leads_to(papers, holding.code, goal, date) } by {
    prove every steps: Steps {
      not leads_within(papers, holding.code, goal, date, steps.count)
    } by {
      stays_inside(papers, funds, holding.code, goal, date, steps.count)
    }
  }
}

// The last of these days that isn't after `date`, or `first` if that's later.
spec fn last_day_by(days: [Date], first: Date, date: Date) -> Date {
  claim result == first or (days.has(result) and first <= result <= date)
  claim every day in days { day <= result or day > date }

  day = days.last() else return first
  earlier = last_day_by(days[..days.size - 1], first, date)
  if earlier < day <= date { day } else { earlier }
}

proof fn next_day_is_next(day: Date, later: Date) {
  require day < later
  claim day.plus_days(1) is some(next) and day < next <= later

  time.epoch_day_is_monotonic(day, later)
}

// No statement of the fund starts or stops between the two days, so the same one is in force.
proof fn same_holders(
  papers: Papers,
  days: Set<Date>,
  fund: Str,
  period: Period,
  early: Date,
  late: Date,
) {
  require has_changes_of(papers, days, fund, period)
  require period.from <= early <= late <= period.through
  require every day in days { day <= early or day > late }
  claim identical(entitlement.holders(papers, fund, early), entitlement.holders(papers, fund, late))

  prove every id: Text {
    if papers.row(id) is some(paper) {
      entitlement.was_approved(paper, fund, :holders, early)
        == entitlement.was_approved(paper, fund, :holders, late)
    }
  } by {
    if papers.row(id) is some(paper) and paper.period.through < late {
      next_day_is_next(paper.period.through, late)
    }
  }
}

spec fn agree_on(papers: Papers, funds: Set<Text>, goal: Str, early: Date, late: Date) -> Bool {
  every fund in funds {
    fund == goal
      or identical(
        entitlement.holders(papers, fund, early),
        entitlement.holders(papers, fund, late),
      )
  }
}

proof fn leads_earlier(
  papers: Papers,
  funds: Set<Text>,
  fund: Text,
  goal: Str,
  early: Date,
  late: Date,
  steps: Int,
) {
  require is_closed(papers, funds, goal, late) and agree_on(papers, funds, goal, early, late)
  require funds.has(fund) and leads_within(papers, fund, goal, late, steps)
  claim leads_within(papers, fund, goal, early, steps)
  decreases max(steps, 0)

  if fund != goal and entitlement.holders(papers, fund, late) is some(statement) {
    prove every holding in statement.funds {
      if leads_within(papers, holding.code, goal, late, steps - 1) {
        leads_within(papers, holding.code, goal, early, steps - 1)
      }
    } by {
      leads_earlier(papers, funds, holding.code, goal, early, late, steps - 1)
    }
  }
}

proof fn some_day_will_do(
  papers: Papers,
  funds: Set<Text>,
  goal: Str,
  holders: [Holding],
  period: Period,
  days: Set<Date>,
  date: Date,
) {
  require is_closed_during(papers, funds, goal, period)
  require every holding in holders { funds.has(holding.code) }
  require days.has(period.from)
  require every fund in funds { fund == goal or has_changes_of(papers, days, fund, period) }
  require period.covers(date) and lead_back(papers, goal, holders, date)
  claim any day in days { period.covers(day) and lead_back(papers, goal, holders, day) }

  early = last_day_by(days.keys(), period.from, date)
  closed_on_each_day(papers, funds, goal, period, date)
  prove every fund in funds {
    if fund != goal {
      identical(entitlement.holders(papers, fund, early), entitlement.holders(papers, fund, date))
    }
  } by {
    same_holders(papers, days, fund, period, early, date)
  }

  prove every holding in holders {
    every steps: Steps {
      if leads_within(papers, holding.code, goal, date, steps.count) {
        leads_within(papers, holding.code, goal, early, steps.count)
      }
    }
  } by {
    leads_earlier(papers, funds, holding.code, goal, early, date, steps.count)
  }

  prove lead_back(papers, goal, holders, early)
}

// ## The search upward

spec fn are_true(histories: Map<Text, History>, papers: Papers) -> Bool {
  every fund, history in histories { history.is_true_to(papers, fund) }
}

spec fn has_link(named_by: Map<Text, List<Text>>, fund: Str, holder: Str) -> Bool {
  named_by.get(holder) is some(naming) and naming.has(fund)
}

spec fn keeps_links(was: Map<Text, List<Text>>, now: Map<Text, List<Text>>) -> Bool {
  every fund: Text {
    every holder: Text {
      if has_link(was, fund, holder) { has_link(now, fund, holder) }
    }
  }
}

spec fn has_links_of(
  named_by: Map<Text, List<Text>>,
  papers: Papers,
  fund: Str,
  period: Period,
) -> Bool {
  every holder: Text {
    if names(papers, fund, holder, period) { has_link(named_by, fund, holder) }
  }
}

// `funds` has each linked fund that holds for this holder on the day.
spec fn Links.has_all_over(self, funds: Set<Text>, holder: Str, date: Date) -> Bool {
  every fund: Text {
    if has_link(@named_by, fund, holder)
        and entitlement.holds_for_fund(@papers, fund, holder, date) {
      funds.has(fund)
    }
  }
}

// On this day, `above` has the goal, and each fund that was reached and holds for one that it has.
spec fn is_closed_upward(
  papers: Papers,
  reached: Set<Text>,
  above: Set<Text>,
  goal: Str,
  date: Date,
) -> Bool {
  above.has(goal) and every fund in reached {
    every holder in above {
      if entitlement.holds_for_fund(papers, fund, holder, date) { above.has(fund) }
    }
  }
}

proof fn stays_outside(
  papers: Papers,
  reached: Set<Text>,
  above: Set<Text>,
  fund: Text,
  goal: Str,
  date: Date,
  steps: Int,
) {
  require is_closed(papers, reached, goal, date)
  require is_closed_upward(papers, reached, above, goal, date)
  require reached.has(fund) and not above.has(fund)
  claim not leads_within(papers, fund, goal, date, steps)
  decreases max(steps, 0)

  if steps > 0 and entitlement.holders(papers, fund, date) is some(statement) {
    prove every holding in statement.funds {
      not leads_within(papers, holding.code, goal, date, steps - 1)
    } by {
      stays_outside(papers, reached, above, holding.code, goal, date, steps - 1)
    }
  }
}

proof fn none_is_above(
  papers: Papers,
  reached: Set<Text>,
  above: Set<Text>,
  goal: Str,
  holders: [Holding],
  date: Date,
) {
  require is_closed(papers, reached, goal, date)
  require is_closed_upward(papers, reached, above, goal, date)
  require every holding in holders { reached.has(holding.code) and not above.has(holding.code) }
  claim not lead_back(papers, goal, holders, date)

  prove every holding in holders { not ownership.leads_to(papers, holding.code, goal, date) } by {
    prove every steps: Steps {
      not leads_within(papers, holding.code, goal, date, steps.count)
    } by {
      stays_outside(papers, reached, above, holding.code, goal, date, steps.count)
    }
  }
}
