// Why the lines that two breakdowns don't share are just what a correction needs.
part of ledger

pub spec fn has_posting(lines: [Line], line: Line) -> Bool {
  any other in lines {
    other.branch == line.branch
      and other.owner == line.owner
      and other.gross == line.gross
      and other.tax == line.tax
  }
}

pub spec fn moved(lines: [Line], others: [Line]) -> [Line] {
  lines.filter(line => line.gross > 0 and not has_posting(others, line))
}

spec fn line_for(lines: [Line], branch: [Text], owner: Text?) -> Line? {
  claim if result is some(line) {
    lines.has(line) and line.branch == branch and line.owner == owner
  }

  claim if result is none {
    every line in lines { line.branch != branch or line.owner != owner }
  }

  last = lines.last() else return none
  if last.branch == branch and last.owner == owner {
    last
  } else {
    line_for(lines[..lines.size - 1], branch, owner)
  }
}

// With no repeats, all that's booked for an owner is on one line.
proof fn one_line_has_all(lines: [Line], others: [Line], branch: [Text], owner: Text?) {
  require entitlement.has_no_repeats(lines)
  claim gross_for(lines, branch, owner) == (line_for(lines, branch, owner)?.gross else 0)
  claim tax_for(lines, branch, owner) == (line_for(lines, branch, owner)?.tax else 0)
  claim if line_for(lines, branch, owner) is some(line)
      and line.gross > 0
      and not has_posting(others, line) {
    gross_for(moved(lines, others), branch, owner) == line.gross
      and tax_for(moved(lines, others), branch, owner) == line.tax
  } else {
    gross_for(moved(lines, others), branch, owner) == 0
      and tax_for(moved(lines, others), branch, owner) == 0
  }

  decreases lines.size

  if lines.last() is some(last) {
    rest = lines[..lines.size - 1]
    one_line_has_all(rest, others, branch, owner)
    prove lines == rest + [last]
    prove moved(lines, others) == moved(rest, others) + moved([last], others)
    if last.branch == branch and last.owner == owner { prove line_for(rest, branch, owner) is none }
  }
}

proof fn posting_is_on_its_line(lines: [Line], line: Line) {
  require entitlement.has_no_repeats(lines)
  claim has_posting(lines, line)
    == (line_for(lines, line.branch, line.owner) is some(other)
      and other.gross == line.gross
      and other.tax == line.tax)
}

proof fn owner_is_corrected(was: [Line], now: [Line], branch: [Text], owner: Text?) {
  require entitlement.has_no_repeats(was) and entitlement.has_no_repeats(now)
  claim gross_for(was, branch, owner)
      - gross_for(moved(was, now), branch, owner)
      + gross_for(moved(now, was), branch, owner)
    == gross_for(now, branch, owner)
  claim tax_for(was, branch, owner)
      - tax_for(moved(was, now), branch, owner)
      + tax_for(moved(now, was), branch, owner)
    == tax_for(now, branch, owner)

  one_line_has_all(was, now, branch, owner)
  one_line_has_all(now, was, branch, owner)

  // The owner's old line can only be matched by their new one.
  if line_for(was, branch, owner) is some(line) { posting_is_on_its_line(now, line) }

  // It works both ways, so the owner's old line is canceled just when the new one differs.
  if line_for(now, branch, owner) is some(line) { posting_is_on_its_line(was, line) }
}

pub proof fn moved_lines_correct(was: [Line], now: [Line]) {
  claim if entitlement.has_no_repeats(was) and entitlement.has_no_repeats(now) {
    corrects(moved(was, now), moved(now, was), was, now)
  }

  if entitlement.has_no_repeats(was) and entitlement.has_no_repeats(now) {
    prove every branch: List<Text> {
      every owner: Text? {
        gross_for(was, branch, owner)
              - gross_for(moved(was, now), branch, owner)
              + gross_for(moved(now, was), branch, owner)
            == gross_for(now, branch, owner)
          and tax_for(was, branch, owner)
              - tax_for(moved(was, now), branch, owner)
              + tax_for(moved(now, was), branch, owner)
            == tax_for(now, branch, owner)
      }
    } by {
      owner_is_corrected(was, now, branch, owner)
    }
  }
}

spec fn all_but(lines: [Line], branch: [Text], owner: Text?) -> [Line] {
  lines.filter(line => line.branch != branch or line.owner != owner)
}

proof fn owner_is_set_apart(lines: [Line], branch: [Text], owner: Text?, fund: Str) {
  claim gross_through(lines, fund) - gross_through(all_but(lines, branch, owner), fund)
    == if branch.has(fund) { gross_for(lines, branch, owner) } else { 0 }
  claim tax_through(lines, fund) - tax_through(all_but(lines, branch, owner), fund)
    == if branch.has(fund) { tax_for(lines, branch, owner) } else { 0 }
  decreases lines.size

  if lines.last() is some(last) {
    rest = lines[..lines.size - 1]
    owner_is_set_apart(rest, branch, owner, fund)
  }
}

proof fn others_stay(lines: [Line], gone: Line, branch: [Text], owner: Text?) {
  claim gross_for(all_but(lines, gone.branch, gone.owner), branch, owner)
    == if gone.branch == branch and gone.owner == owner {
      0
    } else {
      gross_for(lines, branch, owner)
    }

  claim tax_for(all_but(lines, gone.branch, gone.owner), branch, owner)
    == if gone.branch == branch and gone.owner == owner { 0 } else { tax_for(lines, branch, owner) }
  decreases lines.size

  if lines.last() is some(last) {
    rest = lines[..lines.size - 1]
    others_stay(rest, gone, branch, owner)
  }
}

spec fn book_the_same(a: [Line], b: [Line]) -> Bool {
  every branch: List<Text> {
    every owner: Text? {
      gross_for(a, branch, owner) == gross_for(b, branch, owner)
        and tax_for(a, branch, owner) == tax_for(b, branch, owner)
    }
  }
}

// A fund's total is a sum over owners and branches, so this sets them apart one at a time.
proof fn same_for_each_fund(a: [Line], b: [Line], fund: Str) {
  require book_the_same(a, b)
  claim gross_through(a, fund) == gross_through(b, fund)
  claim tax_through(a, fund) == tax_through(b, fund)
  decreases a.size + b.size

  if (a + b).first() is some(gone) {
    rest_of_a = all_but(a, gone.branch, gone.owner)
    rest_of_b = all_but(b, gone.branch, gone.owner)
    owner_is_set_apart(a, gone.branch, gone.owner, fund)
    owner_is_set_apart(b, gone.branch, gone.owner, fund)
    prove every branch: List<Text> {
      every owner: Text? {
        gross_for(rest_of_a, branch, owner) == gross_for(rest_of_b, branch, owner)
          and tax_for(rest_of_a, branch, owner) == tax_for(rest_of_b, branch, owner)
      }
    } by {
      others_stay(a, gone, branch, owner)
      others_stay(b, gone, branch, owner)
    }

    same_for_each_fund(rest_of_a, rest_of_b, fund)
  }
}

pub proof fn fund_is_corrected(
  canceled: [Line],
  issued: [Line],
  was: [Line],
  now: [Line],
  fund: Str,
) {
  claim if corrects(canceled, issued, was, now) {
    tax_through(was, fund) - tax_through(canceled, fund) + tax_through(issued, fund)
        == tax_through(now, fund)
      and net_through(was, fund) - net_through(canceled, fund) + net_through(issued, fund)
        == net_through(now, fund)
  }

  if corrects(canceled, issued, was, now) { same_for_each_fund(was + issued, now + canceled, fund) }
}
