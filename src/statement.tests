import ./samples { holdings }

test "holders may have all of the units or some, but no more" {
  expect Statement(10, holdings([("BETA", 4)]), holdings([("ANN", 6)])) succeeds
  expect Statement(10, [], []) succeeds
  expect Statement(10, holdings([("BETA", 4)]), holdings([("ANN", 7)])) fails :over_total
}

test "each holder is listed once, in any order" {
  expect Statement(9, [], holdings([("BO", 1), ("ANN", 2)])).owners
    == holdings([("ANN", 2), ("BO", 1)])
  expect Statement(9, [], holdings([("BO", 1), ("ANN", 2), ("BO", 3)])) fails :listed_twice
  expect Statement(9, holdings([("BETA", 1), ("BETA", 1)]), []) fails :listed_twice

  // A fund's references for its clients are its own, so one may be spelled like a fund's code.
  expect Statement(9, holdings([("BETA", 1)]), holdings([("BETA", 1)])) succeeds
}

test "the most holders with the most units are refused, and don't overflow" {
  most = 1_000_000_000_000_000
  owners = List.filled_by(max_holders, i => Holding { code: "N{i}", units: most })
  expect Statement(most, [], owners) fails :over_total
  expect Statement(most, holdings([("BETA", 1)]), owners) fails :too_many_holders
}
