// Follows a dividend down every branch, and works out the tax on each owner's part.
part proofs/breakdown

import time { Date }
import ./entitlement
import ./evidence { Papers, Snapshot }
import ./money { Amount }
import ./rates { Percent, Rates }
import ./statement { Holding, Statement }
import ./terms { Code }

// Branches that part and meet again multiply, so there's a limit on how much is followed.
pub const max_layers = 12
pub const max_holdings = 100_000

// `fund` is the one that the bank pays.
pub data Dividend { fund: Text, date: Date, gross: Amount }

// Why a line has its rate. All but the first mean the default.
pub type Basis =
  | reduced(country: Text)
  | no_reduced_rate(country: Text)
  | no_owner_certificate
  | no_fund_certificate(fund: Text)  // This is the first on the branch that has none.
  | no_statement
  | unallocated
  | too_many_branches

// The end of one branch. `branch` lists its funds from the top down, and `owner` is the last one's
// client, if that's known. No two lines of a breakdown have both the same.
pub data Line {
  branch: List<Text>,
  owner: Text?,
  gross: Amount,
  percent: Percent,
  tax: Amount,
  basis: Basis,
} where tax <= gross

pub fn Line.net(self) -> Amount { @gross - @tax }

pub fn work_out(papers: Papers, rates: Rates, dividend: Dividend) -> List<Line> {
  claim result.sum(line => line.tax + line.net()) == dividend.gross
  claim entitlement.is_breakdown(papers, rates, dividend, result)
  claim entitlement.has_no_repeats(result)
  claim entitlement.is_split_within_limits(papers, dividend, result)

  // The harm from the other side: whatever papers there are, nobody bears more than the default.
  claim every line in result { line.percent <= rates.default }

  facts = Facts { papers, rates, dividend }
  var in_force = Snapshot(papers, dividend.date), room = max_holdings
  follow(facts, edit in_force, Branch {}, dividend.fund, dividend.gross, edit room)
}

data Facts { papers: read Papers, rates: read Rates, dividend: read Dividend }

spec fn Facts.justify(self, line: Line) -> Bool {
  entitlement.is_justified(@papers, @rates, @dividend, line)
}

spec fn Facts.agree_with(self, in_force: Snapshot) -> Bool {
  identical(in_force.papers, @papers) and in_force.date == @dividend.date
}

data Branch { funds: List<Text> = [], first_uncertified: Text? = none }

spec fn Branch.is_true_to(self, facts: Facts) -> Bool {
  match @first_uncertified {
    none => every fund in @funds {
      entitlement.is_certified(facts.papers, fund, facts.dividend.date)
    }
    some(fund) =>
      @funds.has(fund) and not entitlement.is_certified(facts.papers, fund, facts.dividend.date)
  }
}

fn Branch.extended(self, fund: Str, is_certified: Bool) -> Branch {
  uncertified: Text? = if is_certified { none } else { fund }
  Branch { funds: @funds + [fund], first_uncertified: @first_uncertified else uncertified }
}

// Returns the lines for what `fund` receives. `room` is how many more holdings may be followed.
fn follow(
  facts: Facts,
  edit in_force: Snapshot,
  above: Branch,
  fund: Str,
  gross: Amount,
  edit room: Int,
) -> List<Line> {
  proved require facts.agree_with(in_force) and above.is_true_to(facts)
  proved require entitlement.is_branch(
    facts.papers,
    facts.dividend.fund,
    above.funds + [fund],
    facts.dividend.date,
  )
  proved require entitlement.receives(facts.papers, facts.dividend, above.funds + [fund], gross)
  claim result.sum(line => line.gross) == gross
  claim every line in result { facts.justify(line) }
  claim result.size >= 1 and are_under(result, above.funds + [fund])
  claim entitlement.is_complete(facts.papers, result, facts.dividend.date, above.funds.size + 1)
  claim entitlement.has_no_repeats(result)
  claim room >= old room - facts.holdings_below(fund, above.funds.size)
  claim if is_cut_short(result) { facts.holdings_below(fund, above.funds.size) > old room }
  claim facts.agree_with(in_force)
  claim terminates
  decreases max(max_layers - above.funds.size, 0)

  branch = above.extended(fund, is_certified: in_force.residence(fund, none) is not none)
  statement =
    in_force.statement(fund) else return [at_default(facts, branch, none, gross, :no_statement)]

  holdings = statement.funds.size + statement.owners.size
  if branch.funds.size > max_layers or holdings > room {
    return [at_default(facts, branch, none, gross, :too_many_branches)]
  }

  room -= holdings
  shares = share_out(statement, gross)
  var lines = List<Line>()
  spec papers = facts.papers
  spec date = facts.dividend.date
  spec depth = branch.funds.size
  for i, holding in statement.funds {
    invariant lines.sum(line => line.gross) == shares.funds[..i].sum()
    invariant facts.agree_with(in_force)
    invariant every line in lines { facts.justify(line) }
    invariant has_funds(lines, branch.funds, statement.funds, i)
    invariant are_below(lines, branch.funds, statement.funds, i)
    invariant entitlement.is_complete(papers, lines, date, depth + 1)
    invariant entitlement.has_no_repeats(lines)
    invariant room >= old room - holdings - facts.holdings_under(statement.funds[..i], depth)
    invariant if is_cut_short(lines) {
      holdings + facts.holdings_under(statement.funds[..i], depth) > old room
    }

    // allow(deep-input): it stops after `max_layers`.
    below = follow(facts, edit in_force, branch, holding.code, shares.funds[i], edit room)
    proof joined_is_complete(papers, lines, below, date, depth + 1)
    proof fund_is_added(lines, below, branch.funds, statement.funds, i)
    lines.append(below)
  }

  for i, holding in statement.owners {
    invariant lines.sum(line => line.gross) == shares.funds.sum() + shares.owners[..i].sum()
    invariant facts.agree_with(in_force)
    invariant every line in lines { facts.justify(line) }
    invariant has_funds(lines, branch.funds, statement.funds, statement.funds.size)
    invariant has_owners(lines, branch.funds, statement.owners, i)
    invariant are_up_to(lines, branch.funds, statement.owners, i)
    invariant entitlement.is_complete(papers, lines, date, depth + 1)
    invariant entitlement.has_no_repeats(lines)
    invariant if is_cut_short(lines) {
      holdings + facts.holdings_under(statement.funds, depth) > old room
    }

    line = owner_line(facts, edit in_force, branch, holding.code, shares.owners[i])
    proof joined_is_complete(papers, lines, [line], date, depth + 1)
    proof owner_is_added(lines, line, branch.funds, statement, i)
    lines.push(line)
  }

  // This gets a line even if it rounds to nothing, so that every fund that was reached is on one.
  if statement.unallocated_units() > 0 {
    line = at_default(facts, branch, none, shares.unallocated, :unallocated)
    proof joined_is_complete(papers, lines, [line], date, depth + 1)
    proof rest_is_added(lines, line, branch.funds, statement)
    lines.push(line)
  }

  proof layer_is_complete(papers, lines, branch.funds, statement, date)
  lines
}

data Shares { funds: List<Amount>, owners: List<Amount>, unallocated: Amount }

fn share_out(statement: Statement, gross: Amount) -> Shares {
  require statement.lists_each_once()
  claim result.funds.size == statement.funds.size and result.owners.size == statement.owners.size
  claim result.funds.sum() + result.owners.sum() + result.unallocated == gross
  claim if statement.unallocated_units() == 0 { result.unallocated == 0 }
  claim every i, holding in statement.funds {
    entitlement.is_share(result.funds[i], gross, holding.units, statement.total_units)
  }

  claim every i, holding in statement.owners {
    entitlement.is_share(result.owners[i], gross, holding.units, statement.total_units)
  }

  claim entitlement.is_share(
    result.unallocated,
    gross,
    entitlement.units_left_out(statement),
    statement.total_units,
  )

  units: List<Int> = (statement.funds + statement.owners).map(holding => holding.units)
  all = money.split(gross, units + [statement.unallocated_units()])
  Shares {
    funds: all[..statement.funds.size],
    owners: all[statement.funds.size..units.size],
    unallocated: all[units.size],
  }
}

fn owner_line(
  facts: Facts,
  edit in_force: Snapshot,
  branch: Branch,
  owner: Code,
  gross: Amount,
) -> Line {
  proved require facts.agree_with(in_force) and branch.is_true_to(facts)
  proved require branch.funds.last() is some(last)
    and entitlement.holds_for_owner(facts.papers, last, owner, facts.dividend.date)
  claim result.branch == branch.funds and result.owner == some(owner) and result.gross == gross
  claim not entitlement.is_unsplit(result) and facts.agree_with(in_force)
  claim entitlement.is_right(facts.papers, facts.rates, result, facts.dividend.date)

  if branch.first_uncertified is some(fund) {
    return at_default(facts, branch, owner, gross, :no_fund_certificate(fund))
  }

  fund = branch.funds.last() else panic("a branch has a fund")
  country = in_force.residence(fund, owner)
    else return at_default(facts, branch, owner, gross, :no_owner_certificate)
  percent = facts.rates.reduced.get(country)
    else return at_default(facts, branch, owner, gross, :no_reduced_rate(country))
  taxed(branch, owner, gross, percent, :reduced(country))
}

fn at_default(facts: Facts, branch: Branch, owner: Text?, gross: Amount, basis: Basis) -> Line {
  taxed(branch, owner, gross, facts.rates.default, basis)
}

fn taxed(branch: Branch, owner: Text?, gross: Amount, percent: Percent, basis: Basis) -> Line {
  Line { branch: branch.funds, owner, gross, percent, tax: money.tax_on(gross, percent), basis }
}
