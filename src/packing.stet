// How lines are saved. Most of a line is its branch, and most of that is the branch of the line
// before, so only the rest is kept. A breakdown then saves one code for each holding, however deep.
import server/store
import ./breakdown { Basis, Line }
import ./money { Amount }
import ./rates { Percent }

// Its branch is the first `shared` funds of the line before, and then `added`. The limit on those
// two tells the proofs that the branch fits in a list.
pub data PackedLine {
  added: List<Text>,
  owner: Text?,
  gross: Amount,
  percent: Percent,
  tax: Amount,
  basis: Basis,
  shared: Size = 0,
} where tax <= gross and shared <= Size.max_items() - added.size

// A line that was saved whole is read as one that shares nothing.
pub PackedLine is store.Row { added as "branch" }

pub fn PackedLine.net(self) -> Amount { @gross - @tax }

spec fn branch_at(packed: [PackedLine], at: Int) -> [Text] {
  decreases max(at + 1, 0)
  claim result.size <= Size.max_items()

  line = packed.get(at) else return []
  branch_at(packed, at - 1).first_items(line.shared) + line.added
}

// The lines that these stand for.
pub spec fn unpacked(packed: [PackedLine]) -> [Line] {
  opaque

  claim result.size == packed.size
  claim result.sum(line => line.gross) == packed.sum(line => line.gross)
  claim result.sum(line => line.tax) == packed.sum(line => line.tax)

  range_list(0, packed.size).map(i => {
    PackedLine { owner, gross, percent, tax, basis, .. } = packed[i]
    Line { branch: branch_at(packed, i), owner, gross, percent, tax, basis }
  })
}

pub fn pack(lines: [Line]) -> List<PackedLine> {
  claim identical(unpacked(result), lines)

  packed = List.filled_by(lines.size, i => {
    Line { branch, owner, gross, percent, tax, basis } = lines[i]
    shared = if i == 0 { 0 } else { funds_in_common(lines[i - 1].branch, branch) }
    PackedLine { added: branch[shared..], owner, gross, percent, tax, basis, shared }
  })

  prove every i in 0..lines.size { branch_at(packed, i) == lines[i].branch } by {
    branch_reads_back(packed, lines, i)
  }

  packed
}

proof fn branch_reads_back(packed: [PackedLine], lines: [Line], at: Int) {
  require 0 <= at < lines.size and packed.size == lines.size and packed[0].added == lines[0].branch
  require every i in 1..lines.size {
    lines[i - 1].branch.first_items(packed[i].shared) + packed[i].added == lines[i].branch
  }

  claim branch_at(packed, at) == lines[at].branch
  decreases at

  if at > 0 { branch_reads_back(packed, lines, at - 1) }
}

fn funds_in_common(a: [Text], b: [Text]) -> Size {
  claim result <= a.size and result <= b.size and a[..result] == b[..result]

  var count = 0
  while count < a.size and count < b.size and a[count] == b[count] { count += 1 }
  count
}

pub fn unpack(packed: [PackedLine]) -> List<Line> {
  claim identical(result, unpacked(packed))

  var lines = List<Line>(), branch = List<Text>()
  for i, line in packed {
    invariant branch == branch_at(packed, i - 1) and identical(lines, unpacked(packed)[..i])

    PackedLine { added, owner, gross, percent, tax, basis, shared } = line
    branch.truncate(shared)
    branch.extend(added)
    lines.push(Line { branch, owner, gross, percent, tax, basis })
  }

  lines
}

// This is `unpack(packed).map(view)`, without a copy of the branch for each line.
pub fn map_unpacked<T: Owned>(packed: [PackedLine], view: pure fn(Line) -> T) -> List<T> {
  claim result.size == packed.size
  claim every i, line in unpacked(packed) { identical(result[i], view(line)) }

  var views = List<T>(), branch = List<Text>()
  for i, saved in packed {
    invariant branch == branch_at(packed, i - 1) and views.size == i
    invariant every done in 0..i { identical(views[done], view(unpacked(packed)[done])) }

    PackedLine { added, owner, gross, percent, tax, basis, shared } = saved
    branch.truncate(shared)
    branch.extend(added)
    line = Line { branch, owner, gross, percent, tax, basis }
    views.push(view(line))
    branch = take line.branch
  }

  views
}
