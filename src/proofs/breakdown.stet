// What `follow` knows partway through a statement, and how each holder adds to that.
part of breakdown

spec fn Facts.holdings_below(self, fund: Str, layers_above: Int) -> Int {
  entitlement.holdings_below(@papers, fund, max_layers - layers_above, @dividend.date)
}

spec fn are_under(lines: [Line], funds: [Text]) -> Bool {
  every line in lines { funds.is_prefix_of(line.branch) }
}

// Some statement wasn't followed, for lack of room.
spec fn is_cut_short(lines: [Line]) -> Bool {
  any line in lines {
    line.basis is :too_many_branches and line.branch.size <= max_layers
  }
}

spec fn Facts.holdings_under(self, funds: [Holding], layers_above: Int) -> Int {
  funds.sum(
    holding => entitlement.holdings_below(
      @papers,
      holding.code,
      max_layers - layers_above,
      @dividend.date,
    )
  )
}

spec fn has_funds(lines: [Line], funds: [Text], holders: [Holding], done: Int) -> Bool {
  every i in 0..min(done, holders.size) {
    entitlement.has_line_through(lines, funds + [holders[i].code])
  }
}

spec fn has_owners(lines: [Line], funds: [Text], owners: [Holding], done: Int) -> Bool {
  every i in 0..min(done, owners.size) { entitlement.has_line(lines, funds, some(owners[i].code)) }
}

// Each line goes through one of the first `done` holders.
spec fn are_below(lines: [Line], funds: [Text], holders: [Holding], done: Int) -> Bool {
  every line in lines {
    funds.is_prefix_of(line.branch)
      and line.branch.size > funds.size
      and 1 <= done <= holders.size
      and line.branch[funds.size] <= holders[done - 1].code
  }
}

// Each line is further down, or is for one of the first `done` owners.
spec fn are_up_to(lines: [Line], funds: [Text], owners: [Holding], done: Int) -> Bool {
  every line in lines {
    funds.is_prefix_of(line.branch)
      and (line.branch.size > funds.size
        or (1 <= done <= owners.size
          and line.owner is some(owner)
          and owner <= owners[done - 1].code))
  }
}

proof fn joined_is_complete(papers: Papers, a: [Line], b: [Line], date: Date, layer: Int) {
  require entitlement.is_complete(papers, a, date, layer)
  require entitlement.is_complete(papers, b, date, layer)
  claim entitlement.is_complete(papers, a + b, date, layer)
}

proof fn fund_is_added(lines: [Line], below: [Line], funds: [Text], holders: [Holding], i: Int) {
  require 0 <= i < holders.size and (i == 0 or holders[i - 1].code < holders[i].code)
  require has_funds(lines, funds, holders, i) and are_below(lines, funds, holders, i)
  require below.size >= 1 and are_under(below, funds + [holders[i].code])
  require entitlement.has_no_repeats(lines) and entitlement.has_no_repeats(below)
  claim has_funds(lines + below, funds, holders, i + 1)
  claim are_below(lines + below, funds, holders, i + 1)
  claim entitlement.has_no_repeats(lines + below)
}

proof fn owner_is_added(lines: [Line], line: Line, funds: [Text], statement: Statement, i: Int) {
  require 0 <= i < statement.owners.size
  require i == 0 or statement.owners[i - 1].code < statement.owners[i].code
  require has_funds(lines, funds, statement.funds, statement.funds.size)
  require has_owners(lines, funds, statement.owners, i)
    and are_up_to(lines, funds, statement.owners, i)
  require line.branch == funds and line.owner == some(statement.owners[i].code)
  require not entitlement.is_unsplit(line) and entitlement.has_no_repeats(lines)
  claim has_funds(lines + [line], funds, statement.funds, statement.funds.size)
  claim has_owners(lines + [line], funds, statement.owners, i + 1)
  claim are_up_to(lines + [line], funds, statement.owners, i + 1)
  claim entitlement.has_no_repeats(lines + [line])
}

proof fn rest_is_added(lines: [Line], line: Line, funds: [Text], statement: Statement) {
  require has_funds(lines, funds, statement.funds, statement.funds.size)
  require has_owners(lines, funds, statement.owners, statement.owners.size)
  require are_up_to(lines, funds, statement.owners, statement.owners.size)
  require line.branch == funds and line.owner is none and line.basis is :unallocated
  require entitlement.has_no_repeats(lines)
  claim has_funds(lines + [line], funds, statement.funds, statement.funds.size)
  claim has_owners(lines + [line], funds, statement.owners, statement.owners.size)
  claim entitlement.has_line(lines + [line], funds, none)
  claim entitlement.has_no_repeats(lines + [line])
}

proof fn layer_is_complete(
  papers: Papers,
  lines: [Line],
  funds: [Text],
  statement: Statement,
  date: Date,
) {
  require funds.last() is some(fund)
    and identical(entitlement.holders(papers, fund, date), some(statement))
  require are_under(lines, funds) and entitlement.is_complete(papers, lines, date, funds.size + 1)
  require has_funds(lines, funds, statement.funds, statement.funds.size)
  require has_owners(lines, funds, statement.owners, statement.owners.size)
  require entitlement.units_left_out(statement) == 0 or entitlement.has_line(lines, funds, none)
  claim lines.size >= 1 and entitlement.is_complete(papers, lines, date, funds.size)
}
