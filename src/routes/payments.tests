import tasks
import server/scenarios { power_loss, start }
import ../scenes { dividend, open_bank, with_server }

with scenarios

test "a payment is broken down through two funds, and outlasts a power failure" {
  with_server(() => {
    bank = open_bank()
    paid = bank.val.post("/payments", dividend("P1"))
    expect paid.status() == 201 and paid.int_at("tax") == 2_400 and paid.int_at("net") == 7_600

    power_loss()
    start([])
    shown = bank.abe.get("/payments/P1")
    expect shown.int_at("lines.size") == 2
    expect shown.json_at("lines.0")
      == `{"branch":["ALPHA","BETA"],"owner":"BO","gross":6000,`
        + `"percent":30.0000,"tax":1800,"net":4200,"basis":"no_owner_certificate"}`
    expect shown.json_at("lines.1")
      == `{"branch":["ALPHA"],"owner":"ANN","gross":4000,`
        + `"percent":15.0000,"tax":600,"net":3400,"basis":"reduced","residence":"DE"}`
    expect bank.abe.get("/payments").text_at("items.0.reference") == "P1"
    expect bank.alpha.get("/payments/P1").status() == 403
  })
}

test "a payment needs an analyst, a known fund, a rate table and an amount" {
  with_server(() => {
    bank = open_bank()
    expect bank.alpha.post("/payments", dividend("P1")).status() == 403
    expect bank.val.post("/payments", dividend("P1", fund: "GAMMA")).text_at("error")
      == "unknown_fund"
    expect bank.val.post("/payments", dividend("P1", date: "2026-12-31")).text_at("error")
      == "no_rates"
    for gross in [0, -1, 1_000_000_000_000_001] {
      expect bank.val.post("/payments", dividend("P1", gross: gross)).status() == 400
    }

    expect bank.val.get("/payments/P1").status() == 404
  })
}

test "when two analysts record the same payment at once, it's recorded once" {
  with_server(() => {
    bank = open_bank()
    statuses = simulate(
      only: [],
      () => tasks.all(
        () => bank.val.post("/payments", dividend("P1", gross: 100)).status(),
        () => bank.abe.post("/payments", dividend("P1", gross: 200)).status(),
      ),
    )

    gross = bank.val.get("/payments/P1").int_at("gross")
    expect statuses == if gross == 100 { (201, 409) } else { (409, 201) }
  })
}
