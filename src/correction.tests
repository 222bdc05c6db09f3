import ./breakdown { Basis }

fn line(owner: Text?, gross: Int, tax: Int, basis: Basis = :no_owner_certificate) -> Line {
  Line { branch: ["A"], owner, gross, percent: 30, tax, basis }
}

test "only lines whose money has moved are corrected" {
  was = [line("ANN", 100, 30), line("BO", 100, 30), line(none, 100, 30)]
  now = [
    line("ANN", 100, 30, :no_reduced_rate("BR")),
    line("BO", 100, 15),
    line("CY", 100, 30),
    line("DI", 0, 0),
  ]
  expect lines_not_in(was, now) == was[1..]
  expect lines_not_in(now, was) == now[1..3]
}

test "the same owner's code on another branch is another line" {
  here = line("ANN", 100, 30)
  expect lines_not_in([here], [Line { ..here, branch: ["A", "B"] }]) == [here]
}
