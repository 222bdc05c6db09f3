import json { Json }
import tasks
import server/scenarios { Reply, TestClient, move_clock, power_loss, start, wait }
import ../scenes { Bank, dividend, with_server }

with scenarios

// Today is 2027-01-07. The US and CH have a default of 30%. The fund A holds for Ann alone, and she
// has no certificate.
fn bank_to_file() -> Bank {
  move_clock(-53 * 24h)
  bank = Bank(["A"], year: 2026)
  bank.set_default(30, from: "2026-01-01", country: "CH")
  _ = bank.declare("A", [], [("ANN", 100)])
  _ = bank.certify("A", none, "DE")
  bank
}

// Each `day` is a month and a day of 2026.
fn Bank.preview(self, day: Str) -> Reply { @val.get("/filings/US/USD/next?through=2026-{day}") }

fn file_as(analyst: TestClient, day: Str, tax: i128, pair: Str = "US/USD") -> Reply {
  analyst.post("/filings/{pair}", `{"through":"2026-` + day + `","tax":` + "{tax}}")
}

fn Bank.file(self, day: Str, tax: i128) -> Reply { file_as(@val, day, tax) }

fn refusal(reply: Reply) -> Text { "{reply.status()} {reply.text_at("error")}" }

// A filing's gross, tax, credit before, amount due and credit after.
fn totals_of(filing: Reply) -> List<Int> {
  ["gross", "tax", "credit_before", "due", "credit_after"].map(name => filing.int_at(name))
}

data SentEntry is Json { payment: Text, kind: Text, gross: Int, tax: Int }

fn entries_of(filing: Reply) -> List<(Text, Text, Int, Int)> {
  json.decode<List<SentEntry>>(filing.json_at("entries"))
    .map(entry => (entry.payment, entry.kind, entry.gross, entry.tax))
}

test "a preview has one country's payments in one currency, by date and then reference" {
  with_server(() => {
    bank = bank_to_file()
    for (reference, day) in [("P9", "01-31"), ("P10", "01-31"), ("Z", "01-15"), ("A", "02-01")] {
      bank.pay(reference, "A", "2026-{day}", 10_000)
    }

    bank.pay("E1", "A", "2026-01-15", 10_000, currency: "EUR")
    bank.pay("S1", "A", "2026-01-15", 10_000, country: "CH")
    bank.pay("VOID", "A", "2026-01-15", 10_000)
    bank.void("VOID")
    expect entries_of(bank.preview("01-31")).map(entry => entry.0) == ["Z", "P10", "P9"]
    expect bank.preview("01-15").body
      == `{"country":"US","currency":"USD","number":1,"through":"2026-01-15",`
        + `"recheck_pending":false,"gross":10000,"tax":3000,`
        + `"credit_before":0,"due":3000,"credit_after":0,`
        + `"entries":[{"payment":"Z","date":"2026-01-15","kind":"new","gross":10000,"tax":3000}]}`
  })
}

test "a preview is for the bank, and goes no further than today" {
  with_server(() => {
    bank = bank_to_file()
    path = "/filings/US/USD/next"
    expect bank.admin.get("{path}?through=2027-01-07").status() == 200
    expect bank.agent("A").get("{path}?through=2027-01-07").status() == 403
    for query in ["?through=2027-01-08", "?through=9999-12-31", "?through=soon", ""] {
      expect bank.val.get(path + query).status() == 400
    }
  })
}

test "a fund gets one refusal, whatever it asks about filings and whatever there is to see" {
  with_server(() => {
    bank = bank_to_file()
    bank.pay("P1", "A", "2026-01-15", 10_000)
    expect bank.file("01-15", 3_000).status() == 201
    for pair in ["US/USD", "CH/CHF", "us/dollars"] {
      for rest in [
        "/next?through=2026-01-31", "/next?through=2028-01-01", "/next", "", "/1", "/2",
      ] {
        refused = bank.agent("A").get("/filings/{pair}{rest}")
        expect refused.status() == 403
        expect refused.body == `{"error":"forbidden","message":"only the bank may do that"}`
      }
    }
  })
}

// The next six functions follow one another.
fn Bank.file_january(self) -> Reply {
  @pay("P1", "A", "2026-01-15", 10_000)
  @pay("P2", "A", "2026-01-31", 20_000)
  @pay("P3", "A", "2026-02-01", 40_000)
  @pay("E1", "A", "2026-01-15", 10_000, currency: "EUR")
  @pay("S1", "A", "2026-01-15", 10_000, country: "CH")
  next = @preview("01-31")
  expect entries_of(next) == [("P1", "new", 10_000, 3_000), ("P2", "new", 20_000, 6_000)]
  expect totals_of(next) == [30_000, 9_000, 0, 9_000, 0] and not next.body.contains("filed")
  expect @val.get("/filings/US/USD").int_at("items.size") == 0

  expect refusal(@file("01-31", 8_999)) == "409 changed"
  first = @file("01-31", 9_000)
  expect first.status() == 201 and first.int_at("number") == 1
  expect entries_of(first) == entries_of(next) and totals_of(first) == totals_of(next)
  expect first.text_at("filed.by") == @val.get("/payments/P1").text_at("recorded.by")
  expect first.is_time_near("filed.at", 0s) and not first.body.contains("recheck_pending")
  expect refusal(@file("01-31", 9_000)) == "409 changed"

  euros = file_as(@val, "01-31", 3_000, "US/EUR")
  expect euros.int_at("number") == 1 and entries_of(euros) == [("E1", "new", 10_000, 3_000)]
  first
}

// Returns the id of Ann's certificate.
fn Bank.file_late_relief(self, first: Reply) -> Text {
  id = @certify("A", "ANN", "DE")
  expect @preview("02-28").json_at("recheck_pending") == "true"
  for tax in [12_000, 1_500] { expect refusal(@file("02-28", tax)) == "409 recheck_pending" }

  wait(10s)
  second = @file("02-28", 1_500)
  expect entries_of(second) == [
    ("P1", "correction", 0, -1_500),
    ("P2", "correction", 0, -3_000),
    ("P3", "new", 40_000, 6_000),
  ]
  expect second.int_at("number") == 2 and totals_of(second) == [40_000, 1_500, 0, 1_500, 0]

  expect @val.get("/filings/US/USD/1").body == first.body
  power_loss()
  start([])
  expect @val.get("/filings/US/USD/1").body == first.body
  id
}

fn Bank.file_void_payment(self) {
  grounds = `{"reason":"Paid twice"}`
  expect refusal(@val.post("/payments/P3/void", grounds)) == "403 same_analyst"
  @void("P3")
  expect refusal(@abe.post("/payments/P3/void", grounds)) == "409 wrong_status"
  expect refusal(@val.post("/payments", dividend("P3", "A", "2026-02-01"))) == "409 taken"
  expect @val.get("/payments/P3").int_at("tax") == 6_000
  expect @val.get("/payments/P3/corrections").int_at("items.size") == 1
  heading = `{"reference":"P3","date":"2026-02-01","country":"US","currency":"USD","void":true}`
  expect @agent("A").get("/funds/A/payments").json_at("items.4") == heading
  expect @agent("A").get("/funds/A/payments/P3").json_at("payment") == heading

  third = @file("03-31", -6_000)
  expect entries_of(third) == [("P3", "void", -40_000, -6_000)]
  expect totals_of(third) == [-40_000, -6_000, 0, 0, 6_000]
}

fn Bank.file_against_credit(self) {
  @pay("P4", "A", "2026-01-20", 10_000)
  @pay("P5", "A", "2026-04-10", 20_000)
  fourth = @file("04-30", 4_500)
  expect entries_of(fourth) == [("P4", "late", 10_000, 1_500), ("P5", "new", 20_000, 3_000)]
  expect totals_of(fourth) == [30_000, 4_500, 6_000, 0, 1_500]
}

fn Bank.file_revoked_relief(self, certificate_id: Str) {
  @revoke(certificate_id)
  expect @val.get("/payments/P3").json_at("recheck_pending") == "false"
  wait(10s)
  expect @val.get("/payments/P3/corrections").int_at("items.size") == 1

  fifth = @file("04-30", 9_000)
  expect entries_of(fifth) == [
    ("P1", "correction", 0, 1_500),
    ("P4", "correction", 0, 1_500),
    ("P2", "correction", 0, 3_000),
    ("P5", "correction", 0, 3_000),
  ]
  expect totals_of(fifth) == [0, 9_000, 1_500, 7_500, 0]
  listed = @val.get("/filings/US/USD")
  expect List.filled_by(5, i => listed.int_at("items.{i}.due")).sum() == 18_000
}

fn Bank.file_nothing(self) {
  @pay("P6", "A", "2026-05-05", 10_000)
  id = @certify("A", "ANN", "DE")
  @void("P6")
  expect @settled("P5").int_at("tax") == 3_000
  @revoke(id)
  wait(10s)
  expect @val.get("/payments/P6").int_at("tax") == 3_000
  expect @val.get("/payments/P6/corrections").int_at("items.size") == 0

  sixth = @file("05-31", 0)
  expect sixth.int_at("number") == 6 and sixth.json_at("entries") == "[]"
  expect totals_of(sixth) == [0, 0, 0, 0, 0]
  for reply in [@preview("05-30"), @file("05-30", 0)] {
    expect refusal(reply) == "409 out_of_order"
  }

  expect @val.get("/filings/US/USD/next?through=2027-01-08").status() == 400
  expect @val.post("/filings/US/USD", `{"through":"2027-01-08","tax":0}`).status() == 400
  for number in [7, 0, -1] { expect @val.get("/filings/US/USD/{number}").status() == 404 }

  for rest in ["/next?through=2026-05-31", "", "/6"] {
    expect @admin.get("/filings/US/USD{rest}").status() == 200
    expect @agent("A").get("/filings/US/USD{rest}").status() == 403
  }

  for other in [@admin, @agent("A")] {
    expect file_as(other, "05-31", 0).status() == 403
    expect other.post("/payments/P1/void", `{"reason":"Paid twice"}`).status() == 403
  }
}

test "six filings report late papers, late payments and void ones, and carry a credit forward" {
  with_server(() => {
    bank = bank_to_file()
    certificate_id = bank.file_late_relief(bank.file_january())
    bank.file_void_payment()
    bank.file_against_credit()
    bank.file_revoked_relief(certificate_id)
    bank.file_nothing()
  })
}

test "totals past the largest amount are exact" {
  with_server(() => {
    bank = bank_to_file()
    (gross, tax) = (11_000_000_000_000_000, 3_300_000_000_000_000)
    for i in 0..11 { bank.pay("P{i}", "A", "2026-01-15", 1_000_000_000_000_000) }
    first = bank.file("01-31", tax)
    expect totals_of(first) == [gross, tax, 0, tax, 0] and first.body.contains(`"gross":11000000`)

    for i in 0..11 { bank.void("P{i}") }
    expect totals_of(bank.file("01-31", -tax)) == [-gross, -tax, 0, 0, tax]
  })
}

test "only a recheck of a payment that it considers holds up a filing, even one with no entry" {
  with_server(() => {
    bank = bank_to_file()
    bank.pay("FILED", "A", "2026-02-10", 10_000)
    bank.pay("LATER", "A", "2026-03-01", 10_000)
    bank.pay("VOID", "A", "2026-02-20", 10_000)
    bank.pay("E1", "A", "2026-02-20", 10_000, currency: "EUR")
    bank.pay("S1", "A", "2026-02-20", 10_000, country: "CH")
    bank.void("VOID")
    _ = bank.certify("A", "ANN", "DE", from: "2026-02-11")
    expect bank.file("02-28", 3_000).status() == 201

    _ = bank.certify("A", "ANN", "DE", from: "2026-02-10")
    next = bank.preview("02-28")
    expect next.json_at("entries") == "[]" and next.json_at("recheck_pending") == "true"
    expect refusal(bank.file("02-28", 0)) == "409 recheck_pending"
    expect refusal(bank.file("02-27", 0)) == "409 out_of_order"
  })
}

test "a payment is late up to the previous filing's last day, even if that filing was empty" {
  with_server(() => {
    bank = bank_to_file()
    for day in ["01-31", "02-28"] { expect bank.file(day, 0).status() == 201 }
    bank.pay("P1", "A", "2026-02-28", 1)
    bank.pay("P2", "A", "2026-03-01", 1)
    expect entries_of(bank.file("03-01", 0)) == [("P1", "late", 1, 0), ("P2", "new", 1, 0)]

    bank.void("P1")
    expect entries_of(bank.file("03-01", 0)) == [("P1", "void", -1, 0)]
  })
}

test "filings are listed in pages, oldest first, without their entries" {
  with_server(() => {
    bank = bank_to_file()
    for _ in 0..11 { expect bank.file("01-31", 0).status() == 201 }
    for pair in ["US/EUR", "CH/USD"] { expect file_as(bank.val, "01-31", 0, pair).status() == 201 }
    page = bank.admin.get("/filings/US/USD?limit=9")
    rest = bank.admin.get("/filings/US/USD?from={page.text_at("next")}")
    expect List.filled_by(9, i => page.int_at("items.{i}.number")) == [1, 2, 3, 4, 5, 6, 7, 8, 9]
    expect rest.int_at("items.size") == 2
    expect rest.json_at("items.1")
      == bank.admin.get("/filings/US/USD/11").body.replace(`,"entries":[]`, "")
  })
}

test "when two analysts file as a payment is voided, every cent is filed once" {
  with_server(() => {
    bank = bank_to_file()
    for reference in ["P1", "P2"] { bank.pay(reference, "A", "2026-01-15", 10_000) }
    statuses = simulate(
      only: [],
      () => tasks.all(
        () => file_as(bank.val, "01-31", 6_000).status(),
        () => file_as(bank.abe, "01-31", 6_000).status(),
        () => bank.abe.post("/payments/P2/void", `{"reason":"Paid twice"}`).status(),
      ),
    )

    expect statuses is (201, 409, 200) | (409, 201, 200) | (409, 409, 200)
    expect entries_of(bank.preview("01-31"))
      == if statuses == (409, 409, 200) {
        [("P1", "new", 10_000, 3_000)]
      } else {
        [("P2", "void", -10_000, -3_000)]
      }
  })
}

test "whatever fails, a filing is saved whole or not at all" {
  set_time_limit(120s)
  with_server(() => {
    bank = bank_to_file()
    for reference in ["P1", "P2"] { bank.pay(reference, "A", "2026-01-15", 10_000) }
    reply = simulate(() => bank.file("01-31", 6_000))

    (made, next) = (bank.val.get("/filings/US/USD/1"), bank.preview("01-31"))
    if reply.end is :status(201) { expect made.body == reply.body }
    filed = if made.status() == 404 { [] } else { entries_of(made) }
    expect filed + entries_of(next) == [("P1", "new", 10_000, 3_000), ("P2", "new", 10_000, 3_000)]
  })
}
