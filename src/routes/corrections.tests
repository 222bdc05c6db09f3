import tasks
import server/scenarios { wait }
import ../breakdown { Line, max_layers }
import ../correction { PaperCause }
import ../packing
import ../scenes {
  Bank, certificate, crowded_statement, dividend, certified_bank, open_bank, statement, with_server,
}

with scenarios

fn Bank.tax_changes(self, reference: Str) -> List<Int> {
  _ = @settled(reference)
  made = @val.get("/payments/{reference}/corrections")
  List.filled_by(made.int_at("items.size"), i => made.int_at("items.{i}.tax_change"))
}

test "a late certificate corrects the payments on its own days, and revoking it undoes that" {
  with_server(() => {
    bank = open_bank()
    dates = ["2027-01-31", "2027-02-01", "2027-02-28", "2027-03-01"]
    for i, date in dates { bank.pay("P{i}", date: date) }
    late = certificate("BO", "GB", from: "2027-02-01", through: "2027-02-28")
    id = bank.accept(bank.agent("BETA").post("/funds/BETA/certificates", late))
    expect [0, 1, 2, 3].map(i => bank.settled("P{i}").int_at("tax")) == [2_400, 1_200, 1_200, 2_400]

    made = bank.val.get("/corrections")
    expect made.int_at("items.size") == 2 and made.text_at("items.0.causes.0.id") == id
    expect made.int_at("items.0.canceled.0.tax") == 1_800
      and made.int_at("items.0.issued.0.tax") == 600
    expect made.int_at("items.0.issued.size") == 1 and made.int_at("items.0.net_change") == 1_200
    rest = bank.val.get("/corrections?after={made.text_at("items.0.id")}")
    expect rest.int_at("items.size") == 1 and rest.text_at("items.0.payment") == "P2"

    bank.revoke(id)
    expect bank.tax_changes("P1") == [-1_200, 1_200] and bank.tax_changes("P0").is_empty()
  })
}

test "papers that are approved together make one correction, which names them all" {
  with_server(() => {
    bank = open_bank()
    bank.pay("P1")
    for country in ["DE", "GB"] { _ = bank.certify("BETA", "BO", country) }

    expect bank.val.get("/payments/P1").json_at("recheck_pending") == "true"
    expect bank.tax_changes("P1") == [-1_200]
    expect bank.val.get("/corrections").int_at("items.0.causes.size") == 2
  })
}

test "a correction names the papers of a fund that has just come onto the payment" {
  with_server(() => {
    bank = open_bank(other_funds: ["GAMMA"])
    for i in 0..60 { bank.pay("EARLY-{i}", date: "2027-01-15") }
    bank.pay("P1")

    // Gil's certificate is for P1 alone, which is the last payment that comes to pass through
    // GAMMA.
    ids = [
      bank.declare("BETA", [("GAMMA", 100)]),
      bank.declare("GAMMA", [], [("GIL", 100)]),
      bank.certify("GAMMA", none, "IE"),
      bank.certify("GAMMA", "GIL", "GB", from: "2027-02-01"),
    ]

    expect bank.tax_changes("P1") == [-1_200]
    made = bank.val.get("/payments/P1/corrections")
    named = List.filled_by(made.int_at("items.0.causes.size"), i => {
      made.text_at("items.0.causes.{i}.id")
    })

    expect named == ids
  })
}

test "a recheck passes over payments that are up to date, and reaches the ones behind them" {
  with_server(() => {
    bank = open_bank()
    bank.pay("OLD")
    _ = bank.certify("BETA", "BO", "GB")
    _ = tasks.map_index(250, i => bank.val.post("/payments", dividend("NEW-{i}")))
    expect bank.val.get("/payments/OLD").json_at("recheck_pending") == "true"
    expect bank.tax_changes("OLD") == [-1_200]
    expect bank.val.get("/corrections").int_at("items.size") == 1
  })
}

test "a late statement moves money between owners, even if the tax is the same" {
  with_server(() => {
    bank = open_bank()
    bank.pay("P1")
    _ = bank.declare("BETA", [], [("BO", 50), ("CY", 50)])
    expect bank.tax_changes("P1") == [0]
    expect bank.val.get("/corrections").text_at("items.0.issued.1.owner") == "CY"
  })
}

test "a paper that moves no money makes no correction, but the breakdown says what's new" {
  with_server(() => {
    bank = open_bank()
    bank.pay("P1")
    _ = bank.certify("BETA", "BO", "BR")
    expect bank.tax_changes("P1").is_empty()
    expect bank.settled("P1").text_at("lines.0.basis") == "no_reduced_rate"
  })
}

test "an owner keeps her relief when another fund's large statement is approved" {
  with_server(() => {
    bank = certified_bank(other_funds: ["GAMMA"])
    _ = bank.declare("ALPHA", [("BETA", 50), ("GAMMA", 50)])
    _ = bank.declare("GAMMA", [], [("ANN", 100)])
    _ = bank.certify("GAMMA", none, "IE")
    _ = bank.certify("GAMMA", "ANN", "DE")
    expect bank.val.post("/payments", dividend("P1", gross: 2_000_000)).int_at("tax") == 450_000

    _ = bank.accept(bank.agent("BETA").post("/funds/BETA/statements", crowded_statement(19_998)))
    wait(10s)
    part = bank.agent("GAMMA").get("/funds/GAMMA/payments/P1")
    expect part.int_at("lines.0.tax") == 150_000 and part.text_at("lines.0.basis") == "reduced"
    expect bank.tax_changes("P1") == [-30] and bank.settled("P1").int_at("tax") == 449_970
  })
}

// With 19,995 owners in R5, there are 100,000 holdings.
test "a fund is left unsplit past 100,000 holdings, and is split once another makes room" {
  set_time_limit(5m)
  with_server(() => {
    retail: [Str] = ["R1", "R2", "R3", "R4", "R5"]
    bank = certified_bank(other_funds: retail)
    _ = bank.declare("ALPHA", retail.map(fund => (fund, 20)))
    for fund in retail {
      owners = if fund == "R5" { 19_995 } else { 20_000 }
      _ = bank.accept(bank.agent(fund).post("/funds/{fund}/statements", crowded_statement(owners)))
    }

    bank.pay("P1")
    paid = bank.val.get("/payments/P1")
    expect paid.int_at("lines.size") == 99_995 and not paid.body.contains("too_many_branches")

    _ = bank.accept(bank.agent("R5").post("/funds/R5/statements", crowded_statement(19_996)))
    wait(10s)
    expect bank.val.get("/payments/P1").int_at("lines.size") == 80_001
    part = bank.agent("R5").get("/funds/R5/payments/P1")
    expect part.int_at("lines.size") == 1 and part.text_at("lines.0.basis") == "too_many_branches"

    _ = bank.declare("R1", [], [("BO", 100)])
    wait(10s)
    expect bank.agent("R5").get("/funds/R5/payments/P1").int_at("lines.size") == 19_996
  })
}

test "a rate table that's backdated corrects the payments from its first day" {
  with_server(() => {
    bank = open_bank()
    bank.pay("P1", date: "2027-01-31")
    bank.pay("P2", date: "9999-12-31")
    rates = `{"default_percent":25,"reduced_percent":{}}`
    expect bank.admin.put("/rates/US/2027-02-01", rates).status() == 200
    expect bank.tax_changes("P1").is_empty() and bank.tax_changes("P2") == [-500]
  })
}

test "a payment that's recorded as a paper is approved gets the relief either way" {
  with_server(() => {
    bank = open_bank()
    late = bank.agent("BETA").post("/funds/BETA/certificates", certificate("BO", "GB"))
    _ = simulate(
      only: [],
      () => tasks.all(
        () => bank.accept(late),
        () => {
          bank.pay("P1")
          0
        },
      ),
    )
    expect bank.settled("P1").int_at("tax") == 1_200
  })
}

test "whatever fails, an approval that's saved corrects each payment once" {
  set_time_limit(120s)
  with_server(() => {
    bank = open_bank()
    for reference in ["P1", "P2"] { bank.pay(reference) }
    id = bank.agent("BETA").post("/funds/BETA/certificates", certificate("BO", "GB")).text_at("id")
    expect bank.val.post("/papers/{id}/validate", "").status() == 200
    reply = simulate(() => {
      sent = bank.abe.post("/papers/{id}/approve", "")
      wait(7s)
      sent
    })

    is_approved = bank.agent("BETA").get("/funds/BETA/papers/{id}").text_at("status") == "approved"
    if reply.end is :status(200) { expect is_approved }
    for reference in ["P1", "P2"] {
      expect bank.tax_changes(reference) == if is_approved { [-1_200] } else { [] }
    }
  })
}

test "a paper isn't worked on before its own delay, even behind an earlier one for its fund" {
  with_server(() => {
    bank = open_bank()
    wait(10s)
    _ = bank.certify("BETA", "CY", "GB")
    bank.pay("P1")
    wait(4s)
    _ = bank.certify("BETA", "BO", "DE")
    wait(3s)
    _ = bank.certify("BETA", "BO", "GB")
    expect bank.tax_changes("P1") == [-1_200]
  })
}

test "a certificate whose owner is null is the fund's own" {
  with_server(() => {
    bank = Bank(["A"], year: 2026)
    _ = bank.declare("A", [], [("ANN", 100)])
    _ = bank.certify("A", "ANN", "DE")
    bank.pay("P", "A", "2026-01-15")
    paid = bank.val.get("/payments/P")
    expect paid.int_at("tax") == 3_000 and paid.text_at("lines.0.basis") == "no_fund_certificate"

    body = certificate("ANN", "LU", "2026-01-01", "2026-12-31").replace(`"ANN"`, "null")
    id = bank.accept(bank.agent("A").post("/funds/A/certificates", body))
    expect not bank.val.get("/funds/A/papers/{id}").json_at("certificate").contains("owner")
    expect bank.settled("P").int_at("tax") == 1_500
  })
}

test "`after` isn't checked, so what isn't an id gives every correction or none" {
  with_server(() => {
    bank = Bank(["A"], year: 2026)
    _ = bank.declare("A", [], [("ANN", 100)])
    _ = bank.certify("A", "ANN", "DE")
    bank.pay("P", "A", "2026-01-15")
    _ = bank.certify("A", none, "LU")
    _ = bank.settled("P")
    for path in ["/corrections", "/funds/A/corrections"] {
      for after in ["", "0"] {
        all = bank.val.get("{path}?after={after}")
        expect all.int_at("items.size") == 1 and all.int_at("items.0.tax_change") == -1_500
      }

      empty = bank.val.get("{path}?after=null")
      expect empty.status() == 200 and empty.body == `{"items":[]}`
    }
  })
}

test "the longest JSON of a correction fits in the room that's reserved for it" {
  (code, id) = ("X".repeat(20), "0".repeat(32))
  line = Line {
    branch: List.filled(each(1, max_layers + 1), code),
    owner: code,
    gross: 1_000_000_000_000_000,
    percent: 100,
    tax: 500_000_000_000_000,
    basis: :no_fund_certificate(code),
  }

  (line_count, cause_count) = each((0, 0), (1_000, 0), (0, 1_000))
  lines = packing.pack(List.filled(line_count, line))
  causes = List.filled(cause_count, Cause.paper(PaperCause { fund: code, id }))
  made = Correction { payment: code, at: Clock.now(), causes, canceled: lines, issued: lines }
  view = CorrectionView(id, made)
  expect json.encode(Page<CorrectionView> { items: [view], next: id }).size <= view.max_bytes()
}
