// Finds out whether approving a paper would leave one of its days with none in force. That happens
// where a paper that was submitted later, and has been revoked, would still decide the day.
import time { Date }
import ./entitlement
import ./evidence { Papers, Successor }
import ./paper { Gap, Paper }
import ./terms { Period }

// Returns the first such day.
pub fn find(papers: Papers, id: Str, paper: Paper) -> Gap? {
  claim if result is some(gap) { entitlement.is_gap(papers, id, paper, gap.on, gap.paper) }
  claim every date: Date {
    every revoked: Text {
      if entitlement.is_gap(papers, id, paper, date, revoked) {
        result is some(gap) and gap.on <= date
      }
    }
  }

  first_in(paper.period, evidence.successors(papers, id, paper))
}

// The id of the paper that decides this day, if that was revoked.
spec fn revoked_on(successors: [Successor], date: Date) -> Text? {
  decider = try successors.first_where(later => later.period.covers(date))
  if decider.is_revoked { decider.id } else { none }
}

// Halves the period until one paper decides all of it, or none that's left was revoked. A paper
// goes down only to the halves that hold its ends, so a long history isn't read again for each day.
fn first_in(period: Period, successors: [Successor]) -> Gap? {
  claim if result is some(gap) {
    period.covers(gap.on) and revoked_on(successors, gap.on) == some(gap.paper)
  }

  claim every date: Date {
    if period.covers(date) and revoked_on(successors, date) is not none {
      result is some(gap) and gap.on <= date
    }
  }

  deciding = deciding_in(period, successors)
  if not deciding.any(later => later.is_revoked) { return none }
  if deciding[0].period.includes(period) { return Gap { on: period.from, paper: deciding[0].id } }

  (early, late) = halves(period)

  // allow(may-not-terminate): a period can be halved at most 22 times, and one paper decides a day.
  first_in(early, deciding) else first_in(late, deciding)
}

// Leaves out the papers for other days, and all that are behind one for the whole period.
fn deciding_in(period: Period, successors: [Successor]) -> List<Successor> {
  claim every date: Date {
    if period.covers(date) { revoked_on(result, date) == revoked_on(successors, date) }
  }

  claim if result.size > 0 and result[0].period.includes(period) { result.size == 1 }

  var deciding = List<Successor>()
  for at, later in successors {
    invariant every kept in deciding { not kept.period.includes(period) }
    invariant every date: Date {
      if period.covers(date) {
        deciding.first_where(kept => kept.period.covers(date))
          == successors[..at].first_where(kept => kept.period.covers(date))
      }
    }

    if later.period.overlaps(period) { deciding.push(later) }
    if later.period.includes(period) { break }
  }

  deciding
}

fn halves(period: Period) -> (Period, Period) {
  require period.from < period.through
  claim result.0.from == period.from and result.1.through == period.through
  claim result.0.through < result.1.from
  claim every date: Date { date <= result.0.through or result.1.from <= date }

  middle = period.from.plus_days(time.days_between(period.from, period.through) / 2)
    else panic("it's within the period")
  next = middle.plus_days(1) else panic("it's within the period")
  (Period { from: period.from, through: middle }, Period { from: next, through: period.through })
}
