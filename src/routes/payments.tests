import tasks
import server/scenarios { power_loss, start, wait }
import ../scenes { add_analyst, dividend, open_bank, with_server }

with scenarios

test "a payment is broken down through two funds, and outlasts a power failure" {
  with_server(() => {
    bank = open_bank()
    paid = bank.val.post("/payments", dividend("P1"))
    expect paid.status() == 201 and paid.int_at("tax") == 2_400 and paid.int_at("net") == 7_600

    power_loss()
    start([])
    shown = bank.abe.get("/payments/P1")
    expect shown.int_at("lines.size") == 2
    expect shown.json_at("lines.0")
      == `{"branch":["ALPHA","BETA"],"owner":"BO","gross":6000,`
        + `"percent":30.0000,"tax":1800,"net":4200,"basis":"no_owner_certificate"}`
    expect shown.json_at("lines.1")
      == `{"branch":["ALPHA"],"owner":"ANN","gross":4000,`
        + `"percent":15.0000,"tax":600,"net":3400,"basis":"reduced","residence":"DE"}`
    expect bank.abe.get("/payments").text_at("items.0.reference") == "P1"
    expect bank.agent("ALPHA").get("/payments/P1").status() == 403
  })
}

test "a payment needs an analyst, a known fund, a rate table and an amount" {
  with_server(() => {
    bank = open_bank()
    expect bank.agent("ALPHA").post("/payments", dividend("P1")).status() == 403
    expect bank.val.post("/payments", dividend("P1", fund: "GAMMA")).text_at("error")
      == "unknown_fund"
    expect bank.val.post("/payments", dividend("P1", date: "2026-12-31")).text_at("error")
      == "no_rates"
    for gross in [0, -1, 1_000_000_000_000_001] {
      expect bank.val.post("/payments", dividend("P1", gross: gross)).status() == 400
    }

    expect bank.val.get("/payments/P1").status() == 404
  })
}

test "when two analysts record the same payment at once, it's recorded once" {
  with_server(() => {
    bank = open_bank()
    statuses = simulate(
      only: [],
      () => tasks.all(
        () => bank.val.post("/payments", dividend("P1", gross: 100)).status(),
        () => bank.abe.post("/payments", dividend("P1", gross: 200)).status(),
      ),
    )

    gross = bank.val.get("/payments/P1").int_at("gross")
    expect statuses == if gross == 100 { (201, 409) } else { (409, 201) }
  })
}

const paid_twice = `{"reason":"Paid twice"}`

test "it takes a second analyst and a reason to void a payment, and that's final" {
  with_server(() => {
    bank = open_bank()
    bank.pay("P1")
    for other in [bank.admin, bank.agent("ALPHA")] {
      expect other.post("/payments/P1/void", paid_twice).status() == 403
    }

    own = bank.val.post("/payments/P1/void", paid_twice)
    expect own.status() == 403 and own.text_at("error") == "same_analyst"
    expect bank.abe.post("/payments/P2/void", paid_twice).status() == 404
    for body in [`{}`, `{"reason":" "}`] {
      expect bank.abe.post("/payments/P1/void", body).status() == 400
    }

    bank.void("P1")
    for analyst in [bank.val, bank.abe] {
      again = analyst.post("/payments/P1/void", paid_twice)
      expect again.status() == 409 and again.text_at("error") == "wrong_status"
    }

    expect bank.val.post("/payments", dividend("P1")).text_at("error") == "taken"
  })
}

test "everyone sees that a payment is void, and only the bank sees who voided it and why" {
  with_server(() => {
    bank = open_bank()
    for reference in ["P1", "P2"] { bank.pay(reference) }

    voided = bank.abe.post("/payments/P1/void", paid_twice)
    expect voided.json_at("void") == "true" and not voided.body.contains("lines")
    expect voided.text_at("voided.reason") == "Paid twice"
    abe = bank.abe.post("/payments", dividend("P3")).text_at("recorded.by")
    expect voided.text_at("voided.by") == abe and voided.is_time_near("voided.at", 0s)

    power_loss()
    start([])
    expect bank.admin.get("/payments").json_at("items.0") == voided.body
    expect bank.admin.get("/payments/P1").json_at("voided") == voided.json_at("voided")
    heading = `{"reference":"P1","date":"2027-02-15","country":"US","currency":"USD","void":true}`
    expect bank.agent("BETA").get("/funds/BETA/payments").json_at("items.0") == heading
    part = bank.agent("BETA").get("/funds/BETA/payments/P1")
    expect part.json_at("payment") == heading and not part.body.contains("voided")

    for path in ["/payments/P2", "/funds/BETA/payments/P2"] {
      expect not bank.val.get(path).body.contains("void")
    }
  })
}

test "a void payment stays as it stood, even if a recheck was pending, and others are corrected" {
  with_server(() => {
    bank = open_bank()
    for reference in ["P1", "P2"] { bank.pay(reference) }

    lines = bank.val.get("/payments/P1").json_at("lines")
    _ = bank.certify("BETA", "BO", "GB")
    bank.void("P1")
    stood = bank.val.get("/payments/P1")
    expect stood.json_at("recheck_pending") == "false" and stood.json_at("lines") == lines
    expect bank.agent("BETA").get("/funds/BETA/payments/P1").json_at("recheck_pending") == "false"
    expect bank.settled("P2").int_at("tax") == 1_200

    rates = `{"default_percent":25,"reduced_percent":{}}`
    expect bank.admin.put("/rates/US/2027-01-01", rates).status() == 200
    expect bank.val.get("/payments/P1").body == stood.body
    expect bank.settled("P2").int_at("tax") == 2_500
    expect bank.val.get("/payments/P1").body == stood.body
    expect bank.val.get("/payments/P1/corrections").int_at("items.size") == 0
  })
}

test "when two analysts void a payment as its recheck falls due, one does, and it then stays" {
  with_server(() => {
    (bank, cy) = (open_bank(), add_analyst("cy"))
    bank.pay("P1")
    _ = bank.certify("BETA", "BO", "GB")
    (first, second) = simulate(only: [], () => {
      wait(each(4_990ms, 5s, 5_010ms))
      tasks.all(
        () => bank.abe.post("/payments/P1/void", paid_twice),
        () => cy.post("/payments/P1/void", paid_twice),
      )
    })

    expect (first.status(), second.status()) is (200, 409) | (409, 200)
    wait(10s)
    expect bank.val.get("/payments").json_at("items.0")
      == if first.status() == 200 { first.body } else { second.body }
  })
}
