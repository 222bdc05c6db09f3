// What SPEC.md asks of a breakdown, in terms of the stored papers. Only claims use these, and they
// call none of the code that they judge.
import time { Date }
import ./breakdown { Dividend, Line }
import ./money { Amount }
import ./evidence { Papers }
import ./paper { Paper }
import ./rates { Rates }
import ./statement { Statement }

// It's this fund's, two different people have signed it, it's not revoked and it's valid that day.
pub spec fn counts(paper: Paper, fund: Str, date: Date) -> Bool {
  paper.fund == fund
    and paper.validated is some(first)
    and paper.approved is some(second)
    and first.by != second.by
    and paper.rejected is none
    and paper.period.from <= date <= paper.period.through
}

// What a paper says: who the fund's holders are, or where an owner or the fund itself is resident.
pub type Topic = holders | residence(owner: Text?)

// It was approved for this fund, topic and day, though it may have been revoked since.
pub spec fn was_approved(paper: Paper, fund: Str, topic: Topic, date: Date) -> Bool {
  paper.fund == fund
    and paper.approved is not none
    and paper.period.from <= date <= paper.period.through
    and match paper.content {
      :certificate(certificate) => topic is :residence(owner) and owner == certificate.owner
      :statement(_) => topic is :holders
    }
}

// It was approved, and no paper that was submitted after it was. Ids are in the order of
// submission.
pub spec fn is_latest(papers: Papers, id: Text, fund: Str, topic: Topic, date: Date) -> Bool {
  papers.row(id) is some(paper) and was_approved(paper, fund, topic, date) and every other: Text {
    if papers.row(other) is some(rival) and was_approved(rival, fund, topic, date) { other <= id }
  }
}

pub spec fn latest(papers: Papers, fund: Str, topic: Topic, date: Date) -> Paper? {
  opaque

  claim if result is some(paper) {
    any id: Text {
      is_latest(papers, id, fund, topic, date) and identical(papers.row(id), some(paper))
    }
  }

  claim if result is none {
    every id: Text {
      if papers.row(id) is some(paper) { not was_approved(paper, fund, topic, date) }
    }
  }

  at = try papers.entries().find_last_where(entry => was_approved(entry.1, fund, topic, date))
  papers.entries()[at].1
}

// Papers on other topics, funds or days, and those that were never approved, make no difference.
pub proof fn same_latest(a: Papers, b: Papers, fund: Str, topic: Topic, date: Date) {
  require every id: Text {
    identical(a.row(id), b.row(id))
      or (not (a.row(id) is some(was) and was_approved(was, fund, topic, date))
        and not (b.row(id) is some(now) and was_approved(now, fund, topic, date)))
  }

  claim identical(latest(a, fund, topic, date), latest(b, fund, topic, date))
}

// Only the latest paper can count, so one that was replaced never does.
pub spec fn in_force(papers: Papers, fund: Str, topic: Topic, date: Date) -> Paper? {
  paper = try latest(papers, fund, topic, date)
  if counts(paper, fund, date) { paper } else { none }
}

pub spec fn topic_of(paper: Paper) -> Topic {
  if paper.content is :certificate(certificate) { :residence(certificate.owner) } else { :holders }
}

// On each of this paper's days, it or another is in force on its topic.
pub spec fn has_no_gap(papers: Papers, paper: Paper) -> Bool {
  every date: Date {
    if paper.period.from <= date <= paper.period.through {
      in_force(papers, paper.fund, topic_of(paper), date) is not none
    }
  }
}

// Even if the paper with this id were approved, a later one that was revoked would decide this day.
pub spec fn is_gap(papers: Papers, id: Str, paper: Paper, date: Date, revoked: Text) -> Bool {
  paper.period.from <= date <= paper.period.through
    and revoked > id
    and is_latest(papers, revoked, paper.fund, topic_of(paper), date)
    and papers.row(revoked)?.rejected is not none
}

pub spec fn approvals_leave_no_gap(before: Papers, after: Papers) -> Bool {
  every id: Text {
    if after.row(id) is some(now)
        and now.approved is not none
        and before.row(id)?.approved is none {
      has_no_gap(after, now)
    }
  }
}

// The country on the owner's certificate, or with no owner, on the fund's own.
pub spec fn residence(papers: Papers, fund: Str, owner: Text?, date: Date) -> Text? {
  paper = try in_force(papers, fund, :residence(owner), date)
  if paper.content is :certificate(certificate) { certificate.country } else { none }
}

pub spec fn holders(papers: Papers, fund: Str, date: Date) -> Statement? {
  paper = try in_force(papers, fund, :holders, date)
  if paper.content is :statement(found) { found.value } else { none }
}

pub spec fn is_certified(papers: Papers, fund: Str, date: Date) -> Bool {
  residence(papers, fund, none, date) is not none
}

pub spec fn holds_for_fund(papers: Papers, fund: Str, holder: Str, date: Date) -> Bool {
  holders(papers, fund, date) is some(found) and found.funds.any(holding => holding.code == holder)
}

pub spec fn holds_for_owner(papers: Papers, fund: Str, owner: Str, date: Date) -> Bool {
  holders(papers, fund, date) is some(found) and found.owners.any(holding => holding.code == owner)
}

// Approved statements lead from the fund that was paid through each of these funds.
pub spec fn is_branch(papers: Papers, paid: Str, funds: [Text], date: Date) -> Bool {
  funds.size >= 1
    and funds[0] == paid
    and every i in 1..funds.size { holds_for_fund(papers, funds[i - 1], funds[i], date) }
}

// The line's owner has a complete set of papers, and the rate is that of their country.
pub spec fn has_earned_rate(papers: Papers, rates: Rates, line: Line, date: Date) -> Bool {
  line.branch.last() is some(fund)
    and line.owner is some(owner)
    and line.basis is :reduced(country)
    and (every above in line.branch { is_certified(papers, above, date) })
    and holds_for_owner(papers, fund, owner, date)
    and residence(papers, fund, owner, date) == some(country)
    and rates.reduced.get(country) == some(line.percent)
}

// The tax is within half of a minor unit of the line's rate.
pub spec fn is_taxed_at_its_rate(line: Line) -> Bool {
  (2 * line.tax - 1) * 1_000_000
    <= 2 * line.gross * line.percent.units
    < (2 * line.tax + 1) * 1_000_000
}

// What the line says is missing really is, so a known owner isn't denied relief without cause.
spec fn has_true_basis(papers: Papers, rates: Rates, line: Line, date: Date) -> Bool {
  fund = line.branch.last() else return false
  match line.basis {
    :reduced(_) => has_earned_rate(papers, rates, line, date)
    :no_reduced_rate(country) => line.owner is some(owner)
      and residence(papers, fund, owner, date) == some(country)
      and not rates.reduced.has(country)
    :no_owner_certificate =>
      line.owner is not none and residence(papers, fund, line.owner, date) is none
    :no_fund_certificate(above) => line.branch.has(above) and not is_certified(papers, above, date)
    :no_statement => line.owner is none and holders(papers, fund, date) is none
    :unallocated | :too_many_branches =>
      line.owner is none and holders(papers, fund, date) is not none
  }
}

pub spec fn is_right(papers: Papers, rates: Rates, line: Line, date: Date) -> Bool {
  is_taxed_at_its_rate(line)
    and has_true_basis(papers, rates, line, date)
    and (line.basis is :reduced(_) or line.percent == rates.default)
}

// ## Shares

// `part` is less than a minor unit away from the exact share of `whole`.
pub spec fn is_share(part: Int, whole: Int, units: Int, total_units: Int) -> Bool {
  opaque
  (part - 1) * total_units < whole * units < (part + 1) * total_units
}

pub spec fn units_left_out(statement: Statement) -> Int {
  statement.total_units
    - statement.funds.sum(holding => holding.units)
    - statement.owners.sum(holding => holding.units)
}

// The last of these funds receives `amount`, when each one passes on the next one's share.
pub spec fn receives(papers: Papers, dividend: Dividend, funds: [Text], amount: Amount) -> Bool {
  decreases funds.size

  if funds.size <= 1 { return amount == dividend.gross }
  statement = holders(papers, funds[funds.size - 2], dividend.date) else return false
  any whole: Amount {
    receives(papers, dividend, funds[..funds.size - 1], whole) and any holding in statement.funds {
      holding.code == funds[funds.size - 1]
        and is_share(amount, whole, holding.units, statement.total_units)
    }
  }
}

// The line stands for all that its fund receives, since the fund's holders weren't followed.
pub spec fn is_unsplit(line: Line) -> Bool { line.basis is :no_statement | :too_many_branches }

// The line has its own part of `whole`, which is what its fund receives.
pub spec fn is_part_of(papers: Papers, line: Line, whole: Amount, date: Date) -> Bool {
  if is_unsplit(line) { return line.gross == whole }
  fund = line.branch.last() else return false
  statement = holders(papers, fund, date) else return false
  match line.owner {
    some(owner) => any holding in statement.owners {
      holding.code == owner and is_share(line.gross, whole, holding.units, statement.total_units)
    }
    none => units_left_out(statement) > 0
      and is_share(line.gross, whole, units_left_out(statement), statement.total_units)
  }
}

pub spec fn has_own_share(papers: Papers, dividend: Dividend, line: Line) -> Bool {
  any whole: Amount {
    receives(papers, dividend, line.branch, whole)
      and is_part_of(papers, line, whole, dividend.date)
  }
}

// All that can be said of one line, without looking at the others.
pub spec fn is_justified(papers: Papers, rates: Rates, dividend: Dividend, line: Line) -> Bool {
  is_branch(papers, dividend.fund, line.branch, dividend.date)
    and is_right(papers, rates, line, dividend.date)
    and has_own_share(papers, dividend, line)
}

// ## Nobody is left out

pub spec fn has_line_through(lines: [Line], funds: [Text]) -> Bool {
  any line in lines { funds.is_prefix_of(line.branch) }
}

pub spec fn has_line(lines: [Line], funds: [Text], owner: Text?) -> Bool {
  any line in lines {
    line.branch == funds and line.owner == owner and not is_unsplit(line)
  }
}

// Each holder of the last of these funds is on a line.
pub spec fn lists_holders(papers: Papers, lines: [Line], funds: [Text], date: Date) -> Bool {
  funds.last() is some(fund)
    and holders(papers, fund, date) is some(statement)
    and (every holding in statement.funds { has_line_through(lines, funds + [holding.code]) })
    and (every holding in statement.owners { has_line(lines, funds, some(holding.code)) })
    and (units_left_out(statement) == 0 or has_line(lines, funds, none))
}

// How many funds of the line's branch have had their amount split.
pub spec fn layers_split(line: Line) -> Int {
  if is_unsplit(line) { line.branch.size - 1 } else { line.branch.size }
}

// Wherever an amount is split, from this layer down, all of that fund's holders are there.
pub spec fn is_complete(papers: Papers, lines: [Line], date: Date, from_layer: Int) -> Bool {
  every line in lines {
    every layer in max(from_layer, 1)..=layers_split(line) {
      lists_holders(papers, lines, line.branch[..layer], date)
    }
  }
}

pub spec fn has_no_repeats(lines: [Line]) -> Bool {
  every j in 0..lines.size {
    every i in 0..j {
      lines[i].branch != lines[j].branch or lines[i].owner != lines[j].owner
    }
  }
}

// How many holdings there are in this many layers from a fund down, counted once for each branch.
pub spec fn holdings_below(papers: Papers, fund: Str, layers: Int, date: Date) -> Int {
  decreases max(layers, 0)
  claim result >= 0

  if layers <= 0 { return 0 }
  statement = holders(papers, fund, date) else return 0
  statement.funds.size
    + statement.owners.size
    + statement.funds.sum(holding => holdings_below(papers, holding.code, layers - 1, date))
}

// These are README.md's limits, written out so that a slip in the code's constants would show.
pub spec fn is_split_within_limits(papers: Papers, dividend: Dividend, lines: [Line]) -> Bool {
  opaque
  every line in lines {
    if line.basis is :too_many_branches {
      line.branch.size > 12 or holdings_below(papers, dividend.fund, 12, dividend.date) > 100_000
    }
  }
}

// Every line is right, and no holder is left out. This only depends on the funds that are on a
// line.
pub spec fn is_breakdown(papers: Papers, rates: Rates, dividend: Dividend, lines: [Line]) -> Bool {
  opaque
  lines.size >= 1
    and (every line in lines { is_justified(papers, rates, dividend, line) })
    and is_complete(papers, lines, dividend.date, 1)
}
