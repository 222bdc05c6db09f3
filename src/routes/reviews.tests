import json
import tasks
import server/scenarios { Reply, kill, start }
import ../scenes {
  Bank, add_analyst, add_fund, certificate, dividend, log_in, certified_bank, statement,
  with_server,
}

with scenarios

test "a paper moves through the queues as two analysts sign it" {
  with_server(() => {
    (alpha, val, abe) = (add_fund("ALPHA"), add_analyst("val"), add_analyst("abe"))
    id = alpha.post("/funds/ALPHA/certificates", certificate("ANN", "DE")).text_at("id")
    expect val.get("/papers").text_at("items.0.id") == id
    expect abe.post("/papers/{id}/approve", "").text_at("error") == "wrong_status"
    expect val.post("/papers/{id}/validate", "").text_at("status") == "validated"

    expect val.get("/papers").int_at("items.size") == 0
    expect abe.get("/papers?status=validated").text_at("items.0.id") == id
    expect log_in("val").post("/papers/{id}/approve", "").text_at("error") == "same_analyst"
    expect abe.post("/papers/{id}/approve", "").status() == 200
    expect alpha.get("/funds/ALPHA/papers/{id}").text_at("status") == "approved"

    expect val.post("/papers/{id}/revoke", `{"reason":"Forged"}`).text_at("status") == "revoked"
  })
}

test "neither an agent nor an admin reviews a paper" {
  with_server(() => {
    alpha = add_fund("ALPHA")
    id = alpha.post("/funds/ALPHA/certificates", certificate("ANN", "DE")).text_at("id")
    for client in [alpha, log_in("admin")] {
      for step in ["validate", "approve", "return", "revoke"] {
        expect client.post("/papers/{id}/{step}", `{"reason":"Why not"}`).status() == 403
      }
    }
  })
}

test "a fund is told why its paper was returned" {
  with_server(() => {
    (alpha, val) = (add_fund("ALPHA"), add_analyst("val"))
    id = alpha.post("/funds/ALPHA/certificates", certificate("ANN", "DE")).text_at("id")
    expect val.post("/papers/{id}/return", `{"reason":" "}`).status() == 400
    expect val.post("/papers/{id}/return", `{"reason":"No stamp"}`).status() == 200
    shown = alpha.get("/funds/ALPHA/papers/{id}")
    expect shown.text_at("status") == "returned" and shown.text_at("rejected.reason") == "No stamp"
  })
}

test "when one analyst approves a paper as another returns it, only one succeeds" {
  with_server(() => {
    (alpha, val, abe) = (add_fund("ALPHA"), add_analyst("val"), add_analyst("abe"))
    id = alpha.post("/funds/ALPHA/certificates", certificate("ANN", "DE")).text_at("id")
    expect val.post("/papers/{id}/validate", "").status() == 200
    statuses = simulate(
      only: [],
      () => tasks.all(
        () => abe.post("/papers/{id}/approve", "").status(),
        () => val.post("/papers/{id}/return", `{"reason":"No stamp"}`).status(),
      ),
    )

    status = alpha.get("/funds/ALPHA/papers/{id}").text_at("status")
    expect statuses == if status == "approved" { (200, 409) } else { (409, 200) }
  })
}

test "a circular statement is returned as it's submitted, and can be corrected" {
  with_server(() => {
    (alpha, val) = (add_fund("ALPHA"), add_analyst("val"))
    sent = alpha.post("/funds/ALPHA/statements", statement([("ALPHA", 10)], [("ANN", 90)]))
    expect sent.status() == 201 and sent.text_at("status") == "returned"
    expect sent.json_at("rejected.circle") == `{"holder":"ALPHA","on":"2027-01-01"}`
    expect val.post("/papers/{sent.text_at("id")}/validate", "").status() == 409

    corrected = alpha.post("/funds/ALPHA/statements", statement([], [("ANN", 90)]))
    expect corrected.text_at("status") == "submitted"
  })
}

test "when both halves of a circle are approved at once, one is returned" {
  with_server(() => {
    (alpha, beta) = (add_fund("ALPHA"), add_fund("BETA"))
    (val, abe) = (add_analyst("val"), add_analyst("abe"))
    ids = [
      alpha.post("/funds/ALPHA/statements", statement([("BETA", 10)])).text_at("id"),
      beta.post("/funds/BETA/statements", statement([("ALPHA", 10)])).text_at("id"),
    ]
    for id in ids {
      expect val.post("/papers/{id}/validate", "").text_at("status") == "validated"
    }

    statuses = simulate(only: [], () => tasks.map_index(2, i => {
      abe.post("/papers/{ids[i]}/approve", "").text_at("status")
    }))

    expect statuses.sorted() == ["approved", "returned"]
  })
}

fn expect_returned(reply: Reply, revoked: Str, on: Str) {
  expect reply.status() == 200 and reply.text_at("status") == "returned"
  expect reply.text_at("rejected.reason") == "a later paper was revoked"
  expect reply.json_at("rejected.revoked")
    == json.object().put("on", on).put("paper", revoked).finish()
}

test "a certificate is returned if a later one was revoked, and counts once it's sent again" {
  with_server(() => {
    bank = certified_bank()
    _ = bank.declare("ALPHA", [], [("ANN", 100)])
    expect bank.val.post("/payments", dividend("P1")).int_at("tax") == 3_000
    id = bank.agent("ALPHA")
      .post("/funds/ALPHA/certificates", certificate("ANN", "DE"))
      .text_at("id")
    mistaken = bank.certify("ALPHA", "ANN", "FR")
    bank.revoke(mistaken)
    _ = bank.settled("P1")

    expect_returned(bank.val.post("/papers/{id}/validate", ""), mistaken, "2027-01-01")
    paid = bank.val.get("/payments/P1")
    expect paid.int_at("tax") == 3_000 and paid.json_at("recheck_pending") == "false"

    kill()
    start([])
    expect_returned(bank.agent("ALPHA").get("/funds/ALPHA/papers/{id}"), mistaken, "2027-01-01")
    _ = bank.certify("ALPHA", "ANN", "DE")
    expect bank.settled("P1").int_at("tax") == 1_500
    made = bank.val.get("/corrections")
    expect made.int_at("items.size") == 1 and made.int_at("items.0.tax_change") == -1_500
  })
}

// Submits a statement of ALPHA's for June, up to this day, and has it approved.
fn Bank.accept_june(self, last_day: Int) -> Text {
  body = statement([], [("BO", 100)], from: "2027-06-01", through: "2027-06-{last_day}")
  @accept(@agent("ALPHA").post("/funds/ALPHA/statements", body))
}

// Submits a statement of ALPHA's for the year, and has Val validate it.
fn Bank.validate_year(self) -> Text {
  id = @agent("ALPHA").post("/funds/ALPHA/statements", statement([("BETA", 100)])).text_at("id")
  expect @val.post("/papers/{id}/validate", "").text_at("status") == "validated"
  id
}

test "a statement is returned at its approval, if a later one for some of its days was revoked" {
  with_server(() => {
    bank = certified_bank()
    (id, june) = (bank.validate_year(), bank.accept_june(30))
    bank.revoke(june)
    refused = bank.val.post("/papers/{id}/approve", "")
    expect refused.status() == 403 and refused.text_at("error") == "same_analyst"
    expect_returned(bank.abe.post("/papers/{id}/approve", ""), june, "2027-06-01")
  })
}

test "a revoked statement only stands in the way on days that no later one covers" {
  last_day = each(20, 30)
  with_server(() => {
    bank = certified_bank()
    (id, june) = (bank.validate_year(), bank.accept_june(30))
    bank.revoke(june)
    _ = bank.accept_june(last_day)
    reply = bank.abe.post("/papers/{id}/approve", "")
    if last_day == 20 {
      expect_returned(reply, june, "2027-06-21")
    } else {
      expect reply.text_at("status") == "approved"
    }
  })
}

test "a statement that's circular too is returned as circular" {
  with_server(() => {
    bank = certified_bank()
    id = bank.validate_year()
    bank.revoke(bank.accept_june(30))
    _ = bank.declare("BETA", [("ALPHA", 100)])
    expect bank.abe.post("/papers/{id}/approve", "").json_at("rejected")
      == `{"reason":"circular ownership","circle":{"holder":"BETA","on":"2027-01-01"}}`
  })
}

test "a paper that's approved as a later one is revoked is returned, unless it came first" {
  with_server(() => {
    bank = certified_bank()
    (id, june) = (bank.validate_year(), bank.accept_june(30))
    (approval, revocation) = simulate(
      only: [],
      () => tasks.all(
        () => bank.abe.post("/papers/{id}/approve", ""),
        () => bank.val.post("/papers/{june}/revoke", `{"reason":"Mistaken"}`),
      ),
    )

    if approval.text_at("status") == "approved" {
      expect approval.text_at("approved.at") <= revocation.text_at("rejected.signed.at")
    } else {
      expect_returned(approval, june, "2027-06-01")
    }

    expect bank.agent("ALPHA").get("/funds/ALPHA/papers/{id}").text_at("status")
      == approval.text_at("status")
  })
}
