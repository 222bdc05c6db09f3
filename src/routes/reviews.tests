import tasks
import server/scenarios
import ../scenes { add_analyst, add_fund, certificate, log_in, statement, with_server }

with scenarios

test "a paper moves through the queues as two analysts sign it" {
  with_server(() => {
    (alpha, val, abe) = (add_fund("ALPHA"), add_analyst("val"), add_analyst("abe"))
    id = alpha.post("/funds/ALPHA/certificates", certificate("ANN", "DE")).text_at("id")
    expect val.get("/papers").text_at("items.0.id") == id
    expect abe.post("/papers/{id}/approve", "").text_at("error") == "wrong_status"
    expect val.post("/papers/{id}/validate", "").text_at("status") == "validated"

    expect val.get("/papers").int_at("items.size") == 0
    expect abe.get("/papers?status=validated").text_at("items.0.id") == id
    expect log_in("val").post("/papers/{id}/approve", "").text_at("error") == "same_analyst"
    expect abe.post("/papers/{id}/approve", "").status() == 200
    expect alpha.get("/funds/ALPHA/papers/{id}").text_at("status") == "approved"

    expect val.post("/papers/{id}/revoke", `{"reason":"Forged"}`).text_at("status") == "revoked"
  })
}

test "neither an agent nor an admin reviews a paper" {
  with_server(() => {
    alpha = add_fund("ALPHA")
    id = alpha.post("/funds/ALPHA/certificates", certificate("ANN", "DE")).text_at("id")
    for client in [alpha, log_in("admin")] {
      for step in ["validate", "approve", "return", "revoke"] {
        expect client.post("/papers/{id}/{step}", `{"reason":"Why not"}`).status() == 403
      }
    }
  })
}

test "a fund is told why its paper was returned" {
  with_server(() => {
    (alpha, val) = (add_fund("ALPHA"), add_analyst("val"))
    id = alpha.post("/funds/ALPHA/certificates", certificate("ANN", "DE")).text_at("id")
    expect val.post("/papers/{id}/return", `{"reason":" "}`).status() == 400
    expect val.post("/papers/{id}/return", `{"reason":"No stamp"}`).status() == 200
    shown = alpha.get("/funds/ALPHA/papers/{id}")
    expect shown.text_at("status") == "returned" and shown.text_at("rejected.reason") == "No stamp"
  })
}

test "when one analyst approves a paper as another returns it, only one succeeds" {
  with_server(() => {
    (alpha, val, abe) = (add_fund("ALPHA"), add_analyst("val"), add_analyst("abe"))
    id = alpha.post("/funds/ALPHA/certificates", certificate("ANN", "DE")).text_at("id")
    expect val.post("/papers/{id}/validate", "").status() == 200
    statuses = simulate(
      only: [],
      () => tasks.all(
        () => abe.post("/papers/{id}/approve", "").status(),
        () => val.post("/papers/{id}/return", `{"reason":"No stamp"}`).status(),
      ),
    )

    status = alpha.get("/funds/ALPHA/papers/{id}").text_at("status")
    expect statuses == if status == "approved" { (200, 409) } else { (409, 200) }
  })
}

test "a circular statement is returned as it's submitted, and can be corrected" {
  with_server(() => {
    (alpha, val) = (add_fund("ALPHA"), add_analyst("val"))
    sent = alpha.post("/funds/ALPHA/statements", statement([("ALPHA", 10)], [("ANN", 90)]))
    expect sent.status() == 201 and sent.text_at("status") == "returned"
    expect sent.json_at("rejected.circle") == `{"holder":"ALPHA","on":"2027-01-01"}`
    expect val.post("/papers/{sent.text_at("id")}/validate", "").status() == 409

    corrected = alpha.post("/funds/ALPHA/statements", statement([], [("ANN", 90)]))
    expect corrected.text_at("status") == "submitted"
  })
}

test "when both halves of a circle are approved at once, one is returned" {
  with_server(() => {
    (alpha, beta) = (add_fund("ALPHA"), add_fund("BETA"))
    (val, abe) = (add_analyst("val"), add_analyst("abe"))
    ids = [
      alpha.post("/funds/ALPHA/statements", statement([("BETA", 10)])).text_at("id"),
      beta.post("/funds/BETA/statements", statement([("ALPHA", 10)])).text_at("id"),
    ]
    for id in ids {
      expect val.post("/papers/{id}/validate", "").text_at("status") == "validated"
    }

    statuses = simulate(only: [], () => tasks.map_index(2, i => {
      abe.post("/papers/{ids[i]}/approve", "").text_at("status")
    }))

    expect statuses.sorted() == ["approved", "returned"]
  })
}
