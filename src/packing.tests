fn line(branch: [Text]) -> Line {
  Line { branch, owner: "ANN", gross: 100, percent: 30, tax: 30, basis: :no_owner_certificate }
}

fn sample() -> List<Line> {
  [line(["A", "B", "D"]), line(["A", "B", "D"]), line(["A", "C", "D"]), line(["A"])]
}

test "a line saves only the funds that come after it parts from the line before" {
  packed = pack(sample())
  expect packed.map(saved => saved.added.join("/")) == ["A/B/D", "", "C/D", ""]
  expect unpack(packed) == sample()
}

test "lines that were saved whole are read as they were" {
  whole = sample().flat_map(each_line => pack([each_line]))
  expect whole.all(saved => saved.shared == 0) and unpack(whole) == sample()
}

test "filtering packed lines gives what filtering them unpacked does" {
  (depth, packed) = (each(1, 3), pack(sample()))
  fund = each("B", "C", "D")
  kept = filter_unpacked(packed, one => one.branch.has(fund) or one.branch.size == depth)
  expect kept == pack(sample().filter(one => one.branch.has(fund) or one.branch.size == depth))
}
