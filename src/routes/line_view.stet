// How a line of a breakdown is shown to the bank, and to a fund.
import format
import json { Json }
import server/http
import ../breakdown { Basis, Line }
import ../ledger
import ../packing { PackedLine, unpacked }
import ../rates { Percent }

// For a route that works out or shows a payment's lines. The largest correction has 200,000 of
// them, and takes about 200 MB to send.
pub const room_for_lines = http.Options { cpu: 5s, memory: 768 << 20 }

pub data LineView is Json {
  branch: List<Text>,
  owner: Text?,
  gross: Int,
  percent: Percent,
  tax: Int,
  net: Int,
  basis: Text,
  residence: Text?,
  uncertified_fund: Text?,
}

pub spec fn LineView.shows(self, line: Line) -> Bool {
  @branch == line.branch
    and @owner == line.owner
    and @gross == line.gross
    and @percent == line.percent
    and @tax == line.tax
    and @tax + @net == line.gross
}

pub fn LineView.new(line: Line) -> LineView {
  claim result.shows(line)

  Line { branch, owner, gross, percent, tax, basis } = line
  LineView {
    branch,
    owner,
    gross,
    percent,
    tax,
    net: line.net(),
    basis: name_of(basis),
    residence: if basis is :reduced(country) | :no_reduced_rate(country) { country } else { none },
    uncertified_fund: if basis is :no_fund_certificate(fund) { fund } else { none },
  }
}

// In JSON, this is a list of LineView. It's written a line at a time, since all of those would take
// twice the memory of their text.
pub data LineViews { lines: List<PackedLine> }

pub LineViews is Json {
  fn put_to(self, edit out: json.Out, _depth: format.Levels) {
    out.put_json(text => @write_to(edit text))
  }

  fn get_from<I: format.Reader of json.In>(edit _input: I, _depth: format.Levels) -> LineViews? {
    none
  }
}

// Its JSON is no longer than this, since a code has at most 20 bytes.
pub fn LineViews.max_bytes(self) -> Int {
  @lines.sum(line => 220 + 23 * (line.shared + line.added.size))
}

fn LineViews.write_to(self, edit out: Text) {
  claim out.bytes == (old out).bytes + ['['] + packing.joined(unpacked(@lines), json_of) + [']']

  out.add("[")
  packing.join_unpacked(@lines, edit out, json_of)
  out.add("]")
}

fn json_of(line: Line) -> Text { json.encode(LineView(line)) }

pub table name_of(basis: Basis) -> Str {
  :reduced(_)             => "reduced"
  :no_reduced_rate(_)     => "no_reduced_rate"
  :no_owner_certificate   => "no_owner_certificate"
  :no_fund_certificate(_) => "no_fund_certificate"
  :no_statement           => "no_statement"
  :unallocated            => "unallocated"
  :too_many_branches      => "too_many_branches"
}

pub type Seen = own(LineView) | passed_on(holder: Text, gross: Int, tax: Int) | nothing

pub fn seen_by(fund: Str, line: Line) -> Seen {
  claim result.has_money_of(line, fund)

  layer = line.branch.find_where(code => code == fund) else return :nothing
  if line.branch.get(layer + 1) is some(holder) { return :passed_on(holder, line.gross, line.tax) }

  var view = LineView(line)
  view.branch = [fund]
  if view.uncertified_fund != fund { view.uncertified_fund = none }
  :own(view)
}

pub fn all_seen_by(fund: Str, packed: [PackedLine]) -> List<Seen> {
  claim identical(result, unpacked(packed).map(line => seen_by(fund, line)))
  claim has_total_of(result, unpacked(packed), fund)

  seen = packing.map_unpacked(packed, line => seen_by(fund, line))
  proof seen_lines_add_up(seen, unpacked(packed), fund)
  seen
}

pub fn Seen.gross(self) -> Int {
  match self {
    :own(view) => view.gross
    :passed_on(_, gross, _) => gross
    :nothing => 0
  }
}

pub fn Seen.tax(self) -> Int {
  match self {
    :own(view) => view.tax
    :passed_on(_, _, tax) => tax
    :nothing => 0
  }
}

pub spec fn Seen.has_money_of(self, line: Line, fund: Str) -> Bool {
  (@gross(), @tax()) == if line.branch.has(fund) { (line.gross, line.tax) } else { (0, 0) }
}

pub spec fn has_total_of(seen: [Seen], lines: [Line], fund: Str) -> Bool {
  seen.sum(line => line.gross()) == ledger.gross_through(lines, fund)
    and seen.sum(line => line.tax()) == ledger.tax_through(lines, fund)
}

pub proof fn seen_lines_add_up(seen: [Seen], lines: [Line], fund: Str) {
  require seen.size == lines.size and every i, line in lines { seen[i].has_money_of(line, fund) }
  claim has_total_of(seen, lines, fund)
  decreases lines.size

  if lines.size > 0 {
    seen_lines_add_up(seen[..lines.size - 1], lines[..lines.size - 1], fund)
  }
}
