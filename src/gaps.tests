import ./paper { Content }
import ./samples { approved, certificate, day, days, revoked, statement, table_of, validated }

// Asks about the first of these papers.
fn gap(papers: [Paper]) -> Gap? { find(table_of(papers), "000000", papers[0]) }

test "only a revoked paper on the same subject makes a gap" {
  waiting = validated("A", certificate("ANN", "DE"))
  others = [
    revoked("B", certificate("ANN", "DE")),
    revoked("A", certificate("BO", "DE")),
    revoked("A", certificate(none, "DE")),
    revoked("A", statement([], [("ANN", 1)])),
  ]
  expect gap([waiting] + others) is none
  expect gap([waiting] + others + [revoked("A", certificate("ANN", "FR"), days(364, 400))])
    == Gap { on: day(364), paper: "000005" }
}

test "a gap may be on the first or the last day that can be written" {
  (first, last) = (Date { year: 0, month: 1, day: 1 }, Period.starting(day(0)).through)
  on = each(first, last)
  expect gap([
    validated("A", statement([]), Period { from: first, through: last }),
    revoked("A", statement([]), Period { from: on, through: on }),
  ]) == Gap { on, paper: "000001" }
}

type Day = Int where 0 <= it < 12
type Fate = waiting | in_force | was_revoked
data Sketch { days: (Day, Day), fate: Fate }

fn Sketch.paper(self, content: Content) -> Paper {
  period = days(min(@days.0, @days.1), max(@days.0, @days.1))
  match @fate {
    :waiting => validated("A", content, period)
    :in_force => approved("A", content, period)
    :was_revoked => revoked("A", content, period)
  }
}

test "the search agrees with approving the paper and then trying every day" (
  sketches: List<Sketch>,
) {
  content = each(statement([]), certificate("ANN", "DE"))
  papers = sketches.map(sketch => sketch.paper(content))
  all = table_of(papers)
  for at, paper in papers {
    if paper.status() is not :validated { continue }
    var after = copy papers
    after[at] = approved("A", content, paper.period)
    gaps = paper.period.from.through(paper.period.through).filter_map(on => {
      last = try after.find_last_where(it => it.approved is not none and it.period.covers(on))
      if after[last].status() is :revoked { Gap { on, paper: last.zero_pad(6) } } else { none }
    })

    expect find(all, at.zero_pad(6), paper) == gaps.first()
  }
}
