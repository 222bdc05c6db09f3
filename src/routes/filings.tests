import json { Json }
import server/scenarios { Reply, move_clock }
import ../scenes { Bank, add_analyst, add_fund, certificate, log_in, statement, with_server }

with scenarios

// Today is 2027-01-07. The US and CH have a default of 30%, and 15% for DE. The fund A, whose agent
// is `alpha`, holds for Ann alone, and she has no certificate.
fn bank_of_2026() -> Bank {
  move_clock(-53 * 24h)
  agent = add_fund("A")
  (val, abe) = (add_analyst("val"), add_analyst("abe"))
  bank = Bank { admin: log_in("admin"), val, abe, alpha: agent, beta: agent }
  for country in ["US", "CH"] {
    rates = `{"default_percent":30,"reduced_percent":{"DE":15}}`
    expect bank.admin.put("/rates/{country}/2026-01-01", rates).status() == 200
  }

  held = statement([], [("ANN", 100)], "2026-01-01", "2026-12-31")
  _ = bank.accept(agent.post("/funds/A/statements", held))
  _ = bank.certify(none)
  bank
}

fn Bank.certify(self, owner: Str?, from: Str = "01-01") -> Text {
  @accept(
    @alpha.post("/funds/A/certificates", certificate(owner, "DE", "2026-{from}", "2026-12-31"))
  )
}

// Each `day` is a month and a day of 2026.
fn Bank.pay(
  self,
  reference: Str,
  gross: Int,
  day: Str,
  country: Str = "US",
  currency: Str = "USD",
) {
  body = json.object()
    .put("reference", reference)
    .put("fund", "A")
    .put("date", "2026-{day}")
    .put("country", country)
    .put("currency", currency)
    .put("gross", gross)
    .finish()
  expect @val.post("/payments", body).status() == 201
}

fn Bank.preview(self, day: Str) -> Reply { @val.get("/filings/US/USD/next?through=2026-{day}") }

data SentEntry is Json { payment: Text, kind: Text, gross: Int, tax: Int }

fn entries_of(filing: Reply) -> List<(Text, Text, Int, Int)> {
  json.decode<List<SentEntry>>(filing.json_at("entries"))
    .map(entry => (entry.payment, entry.kind, entry.gross, entry.tax))
}

test "a preview has one country's payments in one currency, by date and then reference" {
  with_server(() => {
    bank = bank_of_2026()
    for (reference, day) in [("P9", "01-31"), ("P10", "01-31"), ("Z", "01-15"), ("A", "02-01")] {
      bank.pay(reference, 10_000, day)
    }

    bank.pay("E1", 10_000, "01-15", currency: "EUR")
    bank.pay("S1", 10_000, "01-15", country: "CH")
    bank.pay("VOID", 10_000, "01-15")
    bank.void("VOID")
    expect entries_of(bank.preview("01-31")).map(entry => entry.0) == ["Z", "P10", "P9"]
    expect bank.preview("01-15").body
      == `{"country":"US","currency":"USD","through":"2026-01-15","gross":10000,"tax":3000,`
        + `"recheck_pending":false,`
        + `"entries":[{"payment":"Z","date":"2026-01-15","kind":"new","gross":10000,"tax":3000}]}`
  })
}

test "a preview is for the bank, and goes no further than today" {
  with_server(() => {
    bank = bank_of_2026()
    path = "/filings/US/USD/next"
    expect bank.admin.get("{path}?through=2027-01-07").status() == 200
    expect bank.alpha.get("{path}?through=2027-01-07").status() == 403
    for query in ["?through=2027-01-08", "?through=9999-12-31", "?through=soon", ""] {
      expect bank.val.get(path + query).status() == 400
    }
  })
}

test "a fund gets one refusal, whatever it asks about filings and whatever there is to see" {
  with_server(() => {
    bank = bank_of_2026()
    bank.pay("P1", 10_000, "01-15")
    for pair in ["US/USD", "CH/CHF", "us/dollars"] {
      for rest in ["/next?through=2026-01-31", "/next?through=2028-01-01", "/next"] {
        refused = bank.alpha.get("/filings/{pair}{rest}")
        expect refused.status() == 403
        expect refused.body == `{"error":"forbidden","message":"only the bank may do that"}`
      }
    }
  })
}
