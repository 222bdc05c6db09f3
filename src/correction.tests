import ./breakdown { Basis }

fn line(owner: Text?, gross: Int, tax: Int, basis: Basis = :no_owner_certificate) -> Line {
  Line { branch: ["A"], owner, gross, percent: 30, tax, basis }
}

fn moved(lines: [Line], others: [Line]) -> List<Line> {
  packing.unpack(lines_not_in(packing.pack(lines), others))
}

test "only lines whose money has moved are corrected" {
  was = [line("ANN", 100, 30), line("BO", 100, 30), line(none, 100, 30)]
  now = [
    line("ANN", 100, 30, :no_reduced_rate("BR")),
    line("BO", 100, 15),
    line("CY", 100, 30),
    line("DI", 0, 0),
  ]
  expect moved(was, now) == was[1..]
  expect moved(now, was) == now[1..3]
}

test "the same owner's code on another branch is another line" {
  here = line("ANN", 100, 30)
  expect moved([here], [Line { ..here, branch: ["A", "B"] }]) == [here]
}
