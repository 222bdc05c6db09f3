// What a fund may see of a breakdown's lines. Its replies are made from these, and not from the
// lines themselves.
import ../breakdown { Line }
import ../ledger
import ../packing { PackedLine, unpacked }
import ./line_view { LineView }

// A line ends at the fund, goes on to a fund that it holds for, or doesn't pass through it.
pub type Seen = own(LineView) | passed_on(holder: Text, gross: Int, tax: Int) | nothing

pub fn seen_by(fund: Str, line: Line) -> Seen {
  claim result.has_money_of(line, fund)

  layer = line.branch.find_where(code => code == fund) else return :nothing
  if line.branch.get(layer + 1) is some(holder) { return :passed_on(holder, line.gross, line.tax) }

  var view = LineView(line)
  view.branch = [fund]
  if view.uncertified_fund != fund { view.uncertified_fund = none }
  :own(view)
}

pub fn all_seen_by(fund: Str, packed: [PackedLine]) -> List<Seen> {
  claim identical(result, unpacked(packed).map(line => seen_by(fund, line)))
  claim has_total_of(result, unpacked(packed), fund)

  seen = packing.map_unpacked(packed, line => seen_by(fund, line))
  proof seen_lines_add_up(seen, unpacked(packed), fund)
  seen
}

pub fn Seen.gross(self) -> Int {
  match self {
    :own(view) => view.gross
    :passed_on(_, gross, _) => gross
    :nothing => 0
  }
}

pub fn Seen.tax(self) -> Int {
  match self {
    :own(view) => view.tax
    :passed_on(_, _, tax) => tax
    :nothing => 0
  }
}

pub spec fn Seen.has_money_of(self, line: Line, fund: Str) -> Bool {
  (@gross(), @tax()) == if line.branch.has(fund) { (line.gross, line.tax) } else { (0, 0) }
}

pub spec fn has_total_of(seen: [Seen], lines: [Line], fund: Str) -> Bool {
  seen.sum(line => line.gross()) == ledger.gross_through(lines, fund)
    and seen.sum(line => line.tax()) == ledger.tax_through(lines, fund)
}

pub proof fn seen_lines_add_up(seen: [Seen], lines: [Line], fund: Str) {
  require seen.size == lines.size and every i, line in lines { seen[i].has_money_of(line, fund) }
  claim has_total_of(seen, lines, fund)
  decreases lines.size

  if lines.size > 0 {
    seen_lines_add_up(seen[..lines.size - 1], lines[..lines.size - 1], fund)
  }
}
