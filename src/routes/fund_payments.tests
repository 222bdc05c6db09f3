import server/scenarios
import ../scenes { open_bank, with_server }

with scenarios

test "a fund sees its own owners, and only a total for each fund that it holds for" {
  with_server(() => {
    bank = open_bank()
    bank.pay("P1")
    part = bank.agent("ALPHA").get("/funds/ALPHA/payments/P1")
    expect part.json_at("total") == `{"gross":10000,"tax":2400,"net":7600}`
    expect part.json_at("funds") == `{"BETA":{"gross":6000,"tax":1800,"net":4200}}`
    expect part.int_at("lines.size") == 1 and part.text_at("lines.0.owner") == "ANN"
    expect not part.body.contains(`"BO"`)
  })
}

test "a fund further down sees neither the dividend nor the funds above it" {
  with_server(() => {
    bank = open_bank()
    id = bank.certify("ALPHA", none, "LU")
    bank.revoke(id)
    bank.pay("P1")

    expect bank.agent("BETA").get("/funds/BETA/payments").text_at("items.0.reference") == "P1"
    part = bank.agent("BETA").get("/funds/BETA/payments/P1")
    expect part.int_at("total.gross") == 6_000
      and part.text_at("lines.0.basis") == "no_fund_certificate"
    for hidden in ["ALPHA", "ANN", "10000"] { expect not part.body.contains(hidden) }
    expect bank.agent("ALPHA").get("/funds/ALPHA/payments/P1").text_at("lines.0.uncertified_fund")
      == "ALPHA"
  })
}

test "a fund that a payment doesn't pass through can't find it" {
  with_server(() => {
    bank = open_bank(other_funds: ["GAMMA"])
    bank.pay("P1")
    expect bank.agent("GAMMA").get("/funds/GAMMA/payments").int_at("items.size") == 0
    expect bank.agent("GAMMA").get("/funds/GAMMA/payments/P1").status() == 404
    expect bank.agent("GAMMA").get("/funds/ALPHA/payments/P1").status() == 404
  })
}
