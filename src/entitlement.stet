// What SPEC.md asks of a breakdown, in terms of the stored papers. Only claims use these, and they
// call none of the code that they judge.
import time { Date }
import ./breakdown { Line }
import ./evidence { Papers }
import ./paper { Paper }
import ./rates { Rates }

// It's this fund's, two different people have signed it, it's not revoked and it's valid that day.
pub spec fn counts(paper: Paper, fund: Str, date: Date) -> Bool {
  paper.fund == fund
    and paper.validated is some(first)
    and paper.approved is some(second)
    and first.by != second.by
    and paper.rejected is none
    and paper.period.from <= date <= paper.period.through
}

pub spec fn is_certified(papers: Papers, fund: Str, date: Date) -> Bool {
  any id: Text {
    papers.row(id) is some(paper)
      and counts(paper, fund, date)
      and paper.content is :certificate(certificate)
      and certificate.owner is none
  }
}

pub spec fn is_resident(papers: Papers, fund: Str, owner: Str, country: Str, date: Date) -> Bool {
  any id: Text {
    papers.row(id) is some(paper)
      and counts(paper, fund, date)
      and paper.content is :certificate(certificate)
      and certificate.owner is some(code)
      and code == owner
      and certificate.country == country
  }
}

pub spec fn holds_for_fund(papers: Papers, fund: Str, holder: Str, date: Date) -> Bool {
  any id: Text {
    papers.row(id) is some(paper)
      and counts(paper, fund, date)
      and paper.content is :statement(statement)
      and statement.funds.any(holding => holding.code == holder)
  }
}

pub spec fn holds_for_owner(papers: Papers, fund: Str, owner: Str, date: Date) -> Bool {
  any id: Text {
    papers.row(id) is some(paper)
      and counts(paper, fund, date)
      and paper.content is :statement(statement)
      and statement.owners.any(holding => holding.code == owner)
  }
}

// Approved statements lead from the fund that was paid through each of these funds.
pub spec fn is_branch(papers: Papers, paid: Str, funds: [Text], date: Date) -> Bool {
  funds.size >= 1
    and funds[0] == paid
    and every i in 1..funds.size { holds_for_fund(papers, funds[i - 1], funds[i], date) }
}

// The line's owner has a complete set of papers, and the rate is that of their country.
pub spec fn has_earned_rate(papers: Papers, rates: Rates, line: Line, date: Date) -> Bool {
  line.branch.last() is some(fund)
    and line.owner is some(owner)
    and line.basis is :reduced(country)
    and (every above in line.branch { is_certified(papers, above, date) })
    and holds_for_owner(papers, fund, owner, date)
    and is_resident(papers, fund, owner, country, date)
    and rates.reduced.get(country) == some(line.percent)
}

// The tax is within half of a minor unit of the line's rate.
pub spec fn is_taxed_at_its_rate(line: Line) -> Bool {
  (2 * line.tax - 1) * 1_000_000
    <= 2 * line.gross * line.percent.units
    < (2 * line.tax + 1) * 1_000_000
}

pub spec fn is_right(papers: Papers, rates: Rates, line: Line, date: Date) -> Bool {
  is_taxed_at_its_rate(line)
    and if line.basis is :reduced(_) {
      has_earned_rate(papers, rates, line, date)
    } else {
      line.percent == rates.default
    }
}
