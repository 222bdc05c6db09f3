import ./samples {
  approved, certificate, day, days, signed, statement, submitted, table_of, validated,
}

fn residence(papers: [Paper], on: Int) -> Text? {
  certificate_on(table_of(papers), "ALPHA", "ANN", day(on))?.country
}

test "a certificate counts from its first day through its last" {
  papers = [approved("ALPHA", certificate("ANN", "DE"), days(10, 20))]
  expect [9, 10, 20, 21].map(on => residence(papers, on) else "") == ["", "DE", "DE", ""]
}

test "only an approved certificate counts, and only for its own fund and owner" {
  expect residence(
    [
      submitted("ALPHA", certificate("ANN", "DE")),
      validated("ALPHA", certificate("ANN", "DE")),
      approved("BETA", certificate("ANN", "DE")),
      approved("ALPHA", certificate("BO", "DE")),
      approved("ALPHA", certificate(none, "DE")),
      approved("ALPHA", statement([], [("ANN", 1)])),
    ],
    0,
  ) is none
}

test "a later paper replaces an earlier one on its own days, even once it's revoked" {
  var papers = [
    approved("ALPHA", certificate("ANN", "DE")),
    approved("ALPHA", certificate("ANN", "FR"), days(10, 20)),
    validated("ALPHA", certificate("ANN", "IT")),
  ]
  expect [9, 10, 21].map(on => residence(papers, on) else "") == ["DE", "FR", "DE"]

  papers[1].decide(:revoke("Forged"), signed("val"))
  expect [9, 10, 21].map(on => residence(papers, on) else "") == ["DE", "", "DE"]
}

test "a fund's statement is found apart from its certificate" {
  papers = table_of([
    approved("ALPHA", statement([], [("ANN", 1)]), days(0, 5)),
    approved("ALPHA", certificate(none, "LU")),
  ])
  expect statement_on(papers, "ALPHA", day(5))?.owners.size == 1
  expect statement_on(papers, "ALPHA", day(6)) is none
  expect certificate_on(papers, "ALPHA", none, day(6))?.country == "LU"
}
