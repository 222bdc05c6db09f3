// What SPEC.md asks of a breakdown, in terms of the stored papers. Only claims use these, and they
// call none of the code that they judge.
import time { Date }
import ./breakdown { Line }
import ./evidence { Papers }
import ./paper { Paper }
import ./rates { Rates }

// It's this fund's, two different people have signed it, it's not revoked and it's valid that day.
pub spec fn counts(paper: Paper, fund: Str, date: Date) -> Bool {
  paper.fund == fund
    and paper.validated is some(first)
    and paper.approved is some(second)
    and first.by != second.by
    and paper.rejected is none
    and paper.period.from <= date <= paper.period.through
}

pub spec fn is_certified(papers: Papers, fund: Str, date: Date) -> Bool {
  any id: Text {
    papers.row(id) is some(paper)
      and counts(paper, fund, date)
      and paper.content is :certificate(certificate)
      and certificate.owner is none
  }
}

pub spec fn is_resident(papers: Papers, fund: Str, owner: Str, country: Str, date: Date) -> Bool {
  any id: Text {
    papers.row(id) is some(paper)
      and counts(paper, fund, date)
      and paper.content is :certificate(certificate)
      and certificate.owner is some(code)
      and code == owner
      and certificate.country == country
  }
}

pub spec fn holds_for_fund(papers: Papers, fund: Str, holder: Str, date: Date) -> Bool {
  any id: Text {
    papers.row(id) is some(paper)
      and counts(paper, fund, date)
      and paper.content is :statement(statement)
      and statement.funds.any(holding => holding.code == holder)
  }
}

pub spec fn holds_for_owner(papers: Papers, fund: Str, owner: Str, date: Date) -> Bool {
  any id: Text {
    papers.row(id) is some(paper)
      and counts(paper, fund, date)
      and paper.content is :statement(statement)
      and statement.owners.any(holding => holding.code == owner)
  }
}

// Approved statements lead from the fund that was paid through each of these funds.
pub spec fn is_branch(papers: Papers, paid: Str, funds: [Text], date: Date) -> Bool {
  funds.size >= 1
    and funds[0] == paid
    and every i in 1..funds.size { holds_for_fund(papers, funds[i - 1], funds[i], date) }
}

// The line's owner has a complete set of papers, and the rate is that of their country.
pub spec fn has_earned_rate(papers: Papers, rates: Rates, line: Line, date: Date) -> Bool {
  line.branch.last() is some(fund)
    and line.owner is some(owner)
    and line.basis is :reduced(country)
    and (every above in line.branch { is_certified(papers, above, date) })
    and holds_for_owner(papers, fund, owner, date)
    and is_resident(papers, fund, owner, country, date)
    and rates.reduced.get(country) == some(line.percent)
}

// The tax is within half of a minor unit of the line's rate.
pub spec fn is_taxed_at_its_rate(line: Line) -> Bool {
  (2 * line.tax - 1) * 1_000_000
    <= 2 * line.gross * line.percent.units
    < (2 * line.tax + 1) * 1_000_000
}

pub spec fn is_revoked_on(paper: Paper, fund: Str, date: Date) -> Bool {
  paper.fund == fund
    and paper.approved is not none
    and paper.rejected is not none
    and paper.period.from <= date <= paper.period.through
}

spec fn is_certificate_of(paper: Paper, owner: Text?) -> Bool {
  paper.content is :certificate(certificate) and certificate.owner == owner
}

// No certificate of this owner counts, unless one for that day was revoked. With no owner, it's
// about the fund's own.
pub spec fn lacks_certificate(papers: Papers, fund: Str, owner: Text?, date: Date) -> Bool {
  (every id: Text {
    if papers.row(id) is some(paper) and is_certificate_of(paper, owner) {
      not counts(paper, fund, date)
    }
  })
    or any id: Text {
      papers.row(id) is some(paper)
        and is_certificate_of(paper, owner)
        and is_revoked_on(paper, fund, date)
    }
}

pub spec fn lacks_statement(papers: Papers, fund: Str, date: Date) -> Bool {
  (every id: Text {
    if papers.row(id) is some(paper) and paper.content is :statement(_) {
      not counts(paper, fund, date)
    }
  })
    or any id: Text {
      papers.row(id) is some(paper)
        and paper.content is :statement(_)
        and is_revoked_on(paper, fund, date)
    }
}

// What the line says is missing really is, so a known owner isn't denied relief without cause.
spec fn has_true_basis(papers: Papers, rates: Rates, line: Line, date: Date) -> Bool {
  fund = line.branch.last() else return false
  match line.basis {
    :reduced(_) => has_earned_rate(papers, rates, line, date)
    :no_reduced_rate(country) => line.owner is some(owner)
      and is_resident(papers, fund, owner, country, date)
      and not rates.reduced.has(country)
    :no_owner_certificate =>
      line.owner is not none and lacks_certificate(papers, fund, line.owner, date)
    :no_fund_certificate(above) =>
      line.branch.has(above) and lacks_certificate(papers, above, none, date)
    :no_statement => line.owner is none and lacks_statement(papers, fund, date)
    :unallocated | :too_many_branches => line.owner is none
  }
}

pub spec fn is_right(papers: Papers, rates: Rates, line: Line, date: Date) -> Bool {
  is_taxed_at_its_rate(line)
    and has_true_basis(papers, rates, line, date)
    and (line.basis is :reduced(_) or line.percent == rates.default)
}
