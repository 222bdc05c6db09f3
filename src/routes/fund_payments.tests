import server/scenarios
import ../scenes { add_fund, certificate, dividend, open_bank, with_server }

with scenarios

test "a fund sees its own owners, and only a total for each fund that it holds for" {
  with_server(() => {
    bank = open_bank()
    expect bank.val.post("/payments", dividend("P1")).status() == 201
    part = bank.alpha.get("/funds/ALPHA/payments/P1")
    expect part.json_at("total") == `{"gross":10000,"tax":2400,"net":7600}`
    expect part.json_at("funds") == `{"BETA":{"gross":6000,"tax":1800,"net":4200}}`
    expect part.int_at("lines.size") == 1 and part.text_at("lines.0.owner") == "ANN"
    expect not part.body.contains(`"BO"`)
  })
}

test "a fund further down sees neither the dividend nor the funds above it" {
  with_server(() => {
    bank = open_bank()
    id = bank.accept(bank.alpha.post("/funds/ALPHA/certificates", certificate(none, "LU")))
    expect bank.val.post("/papers/{id}/revoke", `{"reason":"Forged"}`).status() == 200
    expect bank.val.post("/payments", dividend("P1")).status() == 201

    expect bank.beta.get("/funds/BETA/payments").text_at("items.0.reference") == "P1"
    part = bank.beta.get("/funds/BETA/payments/P1")
    expect part.int_at("total.gross") == 6_000
      and part.text_at("lines.0.basis") == "no_fund_certificate"
    for hidden in ["ALPHA", "ANN", "10000"] { expect not part.body.contains(hidden) }
    expect bank.alpha.get("/funds/ALPHA/payments/P1").text_at("lines.0.uncertified_fund") == "ALPHA"
  })
}

test "a fund that a payment doesn't pass through can't find it" {
  with_server(() => {
    (bank, gamma) = (open_bank(), add_fund("GAMMA"))
    expect bank.val.post("/payments", dividend("P1")).status() == 201
    expect gamma.get("/funds/GAMMA/payments").int_at("items.size") == 0
    expect gamma.get("/funds/GAMMA/payments/P1").status() == 404
    expect gamma.get("/funds/ALPHA/payments/P1").status() == 404
  })
}
