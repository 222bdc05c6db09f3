import tasks
import ./samples { approved, day, days, signed, statement, submitted, table_of, validated }

fn holds(holder: Str) -> paper.Content { statement([(holder, 1)]) }

fn circle(papers: [Paper], new: Paper) -> Circle? { find(table_of(papers), new) }

test "a fund can't be its own holder, at any distance" {
  expect circle([], submitted("A", holds("A"))) == Circle { holder: "A", on: day(0) }

  chain = [approved("C", holds("D")), approved("D", holds("A"), days(40, 50))]
  expect circle(chain, submitted("A", statement([("B", 1), ("C", 1)])))
    == Circle { holder: "C", on: day(40) }
}

test "two branches may meet without making a circle" {
  below = [approved("B", holds("D")), approved("C", holds("D"))]
  expect circle(below, submitted("A", statement([("B", 1), ("C", 1)]))) is none
}

test "funds may hold each other on different days" {
  earlier = [approved("B", holds("A"), days(0, 9))]
  expect circle(earlier, submitted("A", holds("B"), days(10, 20))) is none
  expect circle(earlier, submitted("A", holds("B"), days(9, 20)))?.on == day(9)
}

test "a circle begins when the statement that broke it ends" {
  papers = [approved("B", holds("A")), approved("B", statement([]), days(0, 9))]
  expect circle(papers, submitted("A", holds("B")))?.on == day(10)
}

test "a statement that isn't approved makes no circle" {
  expect circle([validated("B", holds("A"))], submitted("A", holds("B"))) is none
}

test "a statement may run to the last day that can be written" {
  always_on = Period.starting(day(0))
  papers = [approved("B", holds("A"), always_on)]
  expect circle(papers, submitted("A", holds("B"), always_on))?.on == day(0)
}

// A change gets about a second, and an approval searches twice.
test "a statement for a year is searched in time, above funds that report every day" {
  codes = List.filled_by(50, i => "F{i}")
  var papers: List<Paper> = [approved("F0", holds("A"))]
  for code in codes {
    for on in 0..365 { papers.push(approved(code, statement([]), days(on, on))) }
  }

  (all, new) = (table_of(papers), submitted("A", statement(codes.map(code => (code[..], 1)))))
  expect tasks.isolated(limits: tasks.Limits { cpu: :total(500ms) }, () => find(all, new)) is none
}

type Fund = Int where 0 <= it < 4
type Day = Int where 0 <= it < 6
data Sketch { fund: Fund, holders: Set<Fund>, days: (Day, Day), is_revoked: Bool }

fn Sketch.first(self) -> Int { min(@days.0, @days.1) }
fn Sketch.covers(self, on: Int) -> Bool { @first() <= on <= max(@days.0, @days.1) }

// The plain version: whether `goal` is at most `steps` statements below one of these holders.
fn leads_to(sketches: [Sketch], holders: Set<Fund>, goal: Fund, on: Int, steps: Int) -> Bool {
  holders.has(goal)
    or (steps > 0 and holders.any(holder => {
      leads_to(sketches, holders_on(sketches, holder, on), goal, on, steps - 1)
    }))
}

test "the search agrees with trying every day and every path" (sketches: List<Sketch>) {
  var accepted = List<Sketch>(), papers = List<Paper>()
  for sketch in sketches {
    codes = sketch.holders.map(holder => "F{holder}")
    period = days(sketch.first(), max(sketch.days.0, sketch.days.1))
    var new = approved("F{sketch.fund}", statement(codes.map(code => (code[..], 1))), period)
    first_day = [0, 1, 2, 3, 4, 5].find_where(on => {
      sketch.covers(on) and leads_to(accepted, sketch.holders, sketch.fund, on, 4)
    })

    expect circle(papers, new)?.on == first_day.map(on => day(on))

    if first_day is none {
      if sketch.is_revoked { new.decide(:revoke("Wrong"), signed("val")) }
      accepted.push(sketch)
      papers.push(new)
    }

    // Whatever has been accepted or revoked, no fund owns itself on any day.
    for on in 0..6 {
      for fund in 0..4 {
        expect not leads_to(accepted, holders_on(accepted, fund, on), fund, on, 4)
      }
    }
  }
}

fn holders_on(sketches: [Sketch], fund: Fund, on: Int) -> Set<Fund> {
  latest =
    sketches.last_where(sketch => sketch.fund == fund and sketch.covers(on)) else return Set()
  if latest.is_revoked { Set() } else { latest.holders }
}
