import ./breakdown { Line }
import ./samples { line_on }

// An earlier version saved each line with its whole branch, so this tries both ways.
fn changed(canceled: [Line], issued: [Line]) -> Text {
  funds = if each(false, true) {
    funds_changed(packing.pack(canceled), packing.pack(issued))
  } else {
    funds_changed(saved_whole(canceled), saved_whole(issued))
  }

  funds.keys().sorted().join(" ")
}

fn saved_whole(lines: [Line]) -> List<PackedLine> { lines.flat_map(line => packing.pack([line])) }

test "a new tax changes every fund on its branch" {
  expect changed([line_on("A/B/C", "ANN", 100, 30)], [line_on("A/B/C", "ANN", 100, 15)]) == "A B C"
}

test "money that moves between a fund's holders doesn't change the funds above" {
  was = [line_on("A/B", "C", 100, 30)]
  expect changed(was, [line_on("A/B", "C", 50, 15), line_on("A/B", none, 50, 15)]) == "B"
  expect changed(was, [line_on("A/B/C", none, 100, 30)]) == "B C"
}

test "money that comes by other branches doesn't change the funds below" {
  was = [line_on("A/B/D/E", "ANN", 100, 30)]
  now = [line_on("A/B/D/E", "ANN", 60, 18), line_on("A/C/D/E", "ANN", 40, 12)]
  expect changed(was, now) == "A B C"
}
