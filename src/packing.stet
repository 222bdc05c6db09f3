// How lines are saved. Most of a line is its branch, and most of that is the branch of the line
// before, so only the rest is kept. A breakdown then saves one code for each holding, however deep.
import server/store
import ./breakdown { Basis, Line }
import ./money { Amount }
import ./rates { Percent }

// Its branch is the first `shared` funds of the line before, and then `added`. The limit on those
// two tells the proofs that the branch fits in a list.
pub data PackedLine {
  added: List<Text>,
  owner: Text?,
  gross: Amount,
  percent: Percent,
  tax: Amount,
  basis: Basis,
  shared: Size = 0,
} where tax <= gross and shared <= Size.max_items() - added.size

// A line that was saved whole is read as one that shares nothing.
pub PackedLine is store.Row { added as "branch" }

pub fn PackedLine.net(self) -> Amount { @gross - @tax }

spec fn branch_at(packed: [PackedLine], at: Int) -> [Text] {
  decreases max(at + 1, 0)
  claim result.size <= Size.max_items()

  line = packed.get(at) else return []
  branch_at(packed, at - 1).first_items(line.shared) + line.added
}

// The lines that these stand for.
pub spec fn unpacked(packed: [PackedLine]) -> [Line] {
  opaque

  claim result.size == packed.size
  claim result.sum(line => line.gross) == packed.sum(line => line.gross)
  claim result.sum(line => line.tax) == packed.sum(line => line.tax)

  range_list(0, packed.size).map(i => {
    PackedLine { owner, gross, percent, tax, basis, .. } = packed[i]
    Line { branch: branch_at(packed, i), owner, gross, percent, tax, basis }
  })
}

pub fn pack(lines: [Line]) -> List<PackedLine> {
  claim identical(unpacked(result), lines)

  packed = List.filled_by(lines.size, i => {
    packed_after(if i == 0 { [] } else { lines[i - 1].branch[..] }, lines[i])
  })

  prove every i in 0..lines.size { branch_at(packed, i) == lines[i].branch }

  packed
}

// `previous` is the branch of the line before.
inline fn packed_after(previous: [Text], line: Line) -> PackedLine {
  Line { branch, owner, gross, percent, tax, basis } = line
  shared = funds_in_common(previous, branch)
  PackedLine { added: branch[shared..], owner, gross, percent, tax, basis, shared }
}

fn funds_in_common(a: [Text], b: [Text]) -> Size {
  claim result <= a.size and result <= b.size and a[..result] == b[..result]

  var count = 0
  while count < a.size and count < b.size and a[count] == b[count] { count += 1 }
  count
}

// Turns the branch of the line before into this line's.
inline fn PackedLine.move_along(self, edit branch: List<Text>) {
  branch.truncate(@shared)
  branch.extend(@added)
}

inline fn PackedLine.on_branch(self, take branch: List<Text>) -> Line {
  Line { branch, owner: @owner, gross: @gross, percent: @percent, tax: @tax, basis: @basis }
}

// Gives `visit` each line's position and branch. There's just one list, which is edited in place,
// so `visit` has to leave it as it was.
inline fn each_branch(packed: [PackedLine], visit: fn(Int, edit List<Text>)) {
  var branch = List<Text>()
  for i, saved in packed {
    invariant branch == branch_at(packed, i - 1)

    saved.move_along(edit branch)
    visit(i, edit branch)
  }
}

// Lends the branch to each line in turn, so that it's never copied.
inline fn each_unpacked(packed: [PackedLine], visit: fn(Int, Line)) {
  each_branch(packed, (i, branch) => {
    line = packed[i].on_branch(replace(edit branch, []))
    visit(i, line)
    branch = take line.branch
  })
}

// Each line is made where it stays. Copying those of `each_unpacked` took up to twice as long.
pub fn unpack(packed: [PackedLine]) -> List<Line> {
  claim identical(result, unpacked(packed))

  var lines = List<Line>()
  each_branch(packed, (i, branch) => {
    invariant identical(lines, unpacked(packed)[..i])

    lines.push(packed[i].on_branch(branch))
  })

  lines
}

// This is `unpack(packed).map(view)`, without a copy of the branch for each line.
pub fn map_unpacked<T: Owned>(packed: [PackedLine], view: pure fn(Line) -> T) -> List<T> {
  claim result.size == packed.size
  claim every i, line in unpacked(packed) { identical(result[i], view(line)) }

  var views = List<T>()
  each_unpacked(packed, (i, line) => {
    invariant views.size == i
    invariant every done in 0..i { identical(views[done], view(unpacked(packed)[done])) }

    views.push(view(line))
  })

  views
}

// This is `pack(unpack(packed).filter(keeps))`, with one line unpacked at a time.
pub fn filter_unpacked(packed: [PackedLine], keeps: pure fn(Line) -> Bool) -> List<PackedLine> {
  claim identical(unpacked(result), unpacked(packed).filter(keeps))

  var kept = List<PackedLine>(), last_kept = List<Text>()
  each_unpacked(packed, (i, line) => {
    invariant last_kept == branch_at(kept, kept.size - 1)
    invariant identical(unpacked(kept), unpacked(packed)[..i].filter(keeps))

    prove identical(unpacked(packed)[..i + 1], unpacked(packed)[..i] + [line])
    if keeps(line) {
      next = packed_after(last_kept, line)
      proof line_is_added(kept, next, line)
      next.move_along(edit last_kept)
      kept.push(next)
    }
  })

  kept
}

proof fn line_is_added(packed: [PackedLine], next: PackedLine, line: Line) {
  require branch_at(packed, packed.size - 1).first_items(next.shared) + next.added == line.branch
  require identical(
    (next.owner, next.gross, next.percent, next.tax, next.basis),
    (line.owner, line.gross, line.percent, line.tax, line.basis),
  )
  claim branch_at(packed + [next], packed.size) == line.branch
  claim identical(unpacked(packed + [next]), unpacked(packed) + [line])

  prove every at in -1..packed.size { branch_at(packed + [next], at) == branch_at(packed, at) }
}

// Each line's text, with commas between.
pub spec fn joined(lines: [Line], text_of: pure fn(Line) -> Text) -> [u8] {
  last = lines.last() else return []
  if lines.size == 1 { return text_of(last).bytes }
  joined(lines[..lines.size - 1], text_of) + [','] + text_of(last).bytes
}

// It unpacks one line at a time.
pub fn join_unpacked(packed: [PackedLine], edit out: Text, text_of: pure fn(Line) -> Text) {
  claim out.bytes == (old out).bytes + joined(unpacked(packed), text_of)

  each_unpacked(packed, (i, line) => {
    invariant out.bytes == (old out).bytes + joined(unpacked(packed)[..i], text_of)

    if i > 0 { out.add(",") }
    out.add(text_of(line))
  })
}
