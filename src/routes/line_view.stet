// The JSON of a breakdown's lines, as the bank sees them.
import format
import json { Json }
import ../breakdown { Basis, Line }
import ../packing { PackedLine, unpacked }
import ../rates { Percent }

pub data LineView is Json {
  branch: List<Text>,
  owner: Text?,
  gross: Int,
  percent: Percent,
  tax: Int,
  net: Int,
  basis: Text,
  residence: Text?,
  uncertified_fund: Text?,
}

pub spec fn LineView.shows(self, line: Line) -> Bool {
  @branch == line.branch
    and @owner == line.owner
    and @gross == line.gross
    and @percent == line.percent
    and @tax == line.tax
    and @tax + @net == line.gross
}

pub fn LineView.new(line: Line) -> LineView {
  claim result.shows(line)

  Line { branch, owner, gross, percent, tax, basis } = line
  LineView {
    branch,
    owner,
    gross,
    percent,
    tax,
    net: line.net(),
    basis: name_of(basis),
    residence: if basis is :reduced(country) | :no_reduced_rate(country) { country } else { none },
    uncertified_fund: if basis is :no_fund_certificate(fund) { fund } else { none },
  }
}

// In JSON, this is a list of LineView. It's written a line at a time, since all of those would take
// twice the memory of their text.
pub data LineViews { lines: List<PackedLine> }

pub LineViews is Json {
  fn put_to(self, edit out: json.Out, _depth: format.Levels) {
    out.put_json(text => @write_to(edit text))
  }

  fn get_from<I: format.Reader of json.In>(edit _input: I, _depth: format.Levels) -> LineViews? {
    none
  }
}

// This covers the field names, and the longest value of each field but the branch.
const bytes_per_line = 220

// A code has at most 20 bytes, and takes two quotes and a comma.
const bytes_per_fund = 20 + 3

// Its JSON is no longer than this, apart from the brackets.
pub fn LineViews.max_bytes(self) -> Int {
  @lines.sum(line => bytes_per_line + bytes_per_fund * (line.shared + line.added.size))
}

fn LineViews.write_to(self, edit out: Text) {
  claim out.bytes == (old out).bytes + ['['] + packing.joined(unpacked(@lines), json_of) + [']']

  out.add("[")
  packing.join_unpacked(@lines, edit out, json_of)
  out.add("]")
}

fn json_of(line: Line) -> Text { json.encode(LineView(line)) }

table name_of(basis: Basis) -> Str {
  :reduced(_)             => "reduced"
  :no_reduced_rate(_)     => "no_reduced_rate"
  :no_owner_certificate   => "no_owner_certificate"
  :no_fund_certificate(_) => "no_fund_certificate"
  :no_statement           => "no_statement"
  :unallocated            => "unallocated"
  :too_many_branches      => "too_many_branches"
}
