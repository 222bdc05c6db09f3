import ./paper { Paper }
import ./samples { approved, certificate, day, days, statement, table_of, validated }

// The lines of 10,000 that is paid to A on day 100.
fn lines_for(papers: [Paper]) -> List<Line> {
  rates = Rates { default: 30, reduced: Map.of_pairs([("DE", 15), ("GB", 0)]) }
  work_out(table_of(papers), rates, Dividend { fund: "A", date: day(100), gross: 10_000 })
}

fn summary(papers: [Paper]) -> List<Text> {
  lines_for(papers).map(line => {
    "{line.branch.join("/")} {line.owner else "-"} {line.gross} {line.tax} {line.basis}"
  })
}

fn complete_papers() -> List<Paper> {
  [
    approved("A", certificate(none, "LU")),
    approved("B", certificate(none, "IE")),
    approved("B", certificate("BO", "GB")),
    approved("B", statement([], [("BO", 100)])),
    approved("A", statement([("B", 60)], [("ANN", 40)])),
    approved("A", certificate("ANN", "DE")),
  ]
}

test "each owner gets their own country's rate" {
  expect summary(complete_papers())
    == [`A/B BO 6000 0 reduced("GB")`, `A ANN 4000 600 reduced("DE")`]
}

test "a paper that's missing, unapproved or a day out affects just the branches through it" {
  (at, taxes, basis) = each(
    (0, [1_800, 1_200], Basis.no_fund_certificate("A")),
    (1, [1_800, 600], :no_fund_certificate("B")),
    (2, [1_800, 600], :no_owner_certificate),
    (3, [1_800, 600], :no_statement),
  )
  var papers = complete_papers()
  was = papers.remove(at)
  papers.append(
    each(
      List<Paper>(),
      [validated(was.fund, was.content)],
      [
        approved(was.fund, was.content, days(0, 99)),
        approved(was.fund, was.content, days(101, 200)),
      ],
    )
  )

  lines = lines_for(papers)
  expect lines.map(line => line.tax) == taxes and lines[0].basis == basis
}

test "with no papers, all of it bears the default" {
  expect summary([]) == ["A - 10000 3000 no_statement"]
}

test "a country without a rate, and units without an owner, bear the default" {
  expect summary([
    approved("A", certificate(none, "DE")),
    approved("A", certificate("ANN", "BR")),
    approved("A", statement([], [("ANN", 1)], total_units: 3)),
  ]) == [`A ANN 3333 1000 no_reduced_rate("BR")`, "A - 6667 2000 unallocated"]
}

test "an owner on two branches gets relief only on the one that's complete" {
  papers = complete_papers()
    + [approved("A", statement([("B", 50), ("C", 50)])), approved("C", statement([("B", 100)]))]
  expect summary(papers)
    == [`A/B BO 5000 0 reduced("GB")`, `A/C/B BO 5000 1500 no_fund_certificate("C")`]
}

test "twelve layers are followed, and a thirteenth bears the default" {
  layers = each(12, 13)
  var papers = List<Paper>(), fund = "A"
  for layer in 1..layers {
    papers.push(approved(fund, statement([("L{layer}", 100)])))
    fund = "L{layer}"
  }

  papers.push(approved(fund, statement([], [("ANN", 100)])))
  [line] = lines_for(papers) else panic("there's one branch")
  expect (line.basis is :too_many_branches) == (layers == 13) and line.tax == 3_000
}

test "branches that keep meeting stop at the limit, and nothing is lost" {
  layer = List.filled_by(12, depth => List.filled_by(10, i => "L{depth}-{i}"))
  var papers = List<Paper>()
  for depth, below in layer {
    content = statement(below.map(code => (code[..], 10)))
    above: List<Text> = if depth == 0 { ["A"] } else { layer[depth - 1] }
    for fund in above { papers.push(approved(fund, content)) }
  }

  lines = lines_for(papers)
  expect lines.size <= max_holdings and lines.any(line => line.basis is :too_many_branches)
  expect lines.sum(line => line.tax + line.net()) == 10_000
}

test "a fund whose part rounds to nothing still has a line" {
  papers = [
    approved("A", statement([("B", 1)], total_units: 1_000_000)),
    approved("B", statement([])),
  ]
  expect summary(papers) == ["A/B - 0 0 unallocated", "A - 10000 3000 unallocated"]
}

test "at the limit of 100,000 holdings, only the statement that doesn't fit is left unsplit" {
  owners = each(19_992, 19_993, 19_994)
  codes = List.filled_by(20_000, i => "N{i}")
  held = codes.map(code => (code[..], 1))
  full = statement([], held, total_units: 20_000)
  lines = lines_for(
    ["B1", "B2", "B3", "B4"].map(fund => approved(fund, full)) + [
      approved("A", statement([
        ("B1", 10),
        ("B2", 10),
        ("B3", 10),
        ("B4", 10),
        ("B5", 10),
        ("C", 50),
      ])),
      approved("B5", statement([], held[..owners], total_units: owners)),
      approved("C", statement([], [("ANN", 50), ("BO", 50)])),
    ]
  )

  unsplit = lines.filter(line => line.basis is :too_many_branches)
  expect unsplit.map(line => line.branch.join("/")) == if owners == 19_992 { [] } else { ["A/C"] }
  expect lines.count(line => line.branch == ["A", "B5"]) == owners
}
