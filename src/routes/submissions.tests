import server/scenarios { kill, move_clock, start }
import ../scenes { add_analyst, add_fund, certificate, log_in, statement, with_server }

with scenarios

test "a certificate is saved once for each idempotency key, and outlasts a crash" {
  with_server(() => {
    alpha = add_fund("ALPHA")
    for _ in 0..2 {
      again = alpha.with_header("idempotency-key", "k")
      expect again.post("/funds/ALPHA/certificates", certificate("ANN", "DE")).status() == 201
    }

    kill()
    start([])
    listed = alpha.get("/funds/ALPHA/papers")
    expect listed.int_at("items.size") == 1
    expect listed.text_at("items.0.certificate.owner") == "ANN"
  })
}

test "a certificate with a bad field is refused" {
  with_server(() => {
    alpha = add_fund("ALPHA")
    for (field, body) in [
      ("owner", certificate("ann", "DE")),
      ("country", certificate("ANN", "de")),
      ("country", certificate("ANN", "DEU")),
      ("from", certificate("ANN", "DE", from: "2027-02-30")),
      ("through", certificate("ANN", "DE", through: "2026-12-31")),
    ] {
      refused = alpha.post("/funds/ALPHA/certificates", body)
      expect refused.status() == 400 and refused.text_at("field") == field
    }
  })
}

test "only a fund's own agents submit its papers, and only they and the bank read them" {
  with_server(() => {
    (alpha, beta, analyst) = (add_fund("ALPHA"), add_fund("BETA"), add_analyst("val"))
    for outsider in [beta, analyst, log_in("admin")] {
      expect outsider.post("/funds/ALPHA/certificates", certificate("ANN", "DE")).status() == 403
    }

    id = alpha.post("/funds/ALPHA/certificates", certificate("ANN", "DE")).text_at("id")
    expect analyst.get("/funds/ALPHA/papers/{id}").status() == 200
    expect analyst.get("/funds/NOBODY/papers").status() == 404
    expect beta.get("/funds/ALPHA/papers/{id}").status() == 404
    expect beta.get("/funds/BETA/papers/{id}").status() == 404
    expect beta.get("/funds/BETA/papers").int_at("items.size") == 0
  })
}

test "a statement is shown in full on its own, but not in a list" {
  with_server(() => {
    (alpha, _) = (add_fund("ALPHA"), add_fund("BETA"))
    sent = alpha.post("/funds/ALPHA/statements", statement([("BETA", 60)], [("ANN", 40)]))
    shown = alpha.get("/funds/ALPHA/papers/{sent.text_at("id")}")
    expect shown.json_at("statement.owners") == `[{"code":"ANN","units":40}]`
    expect not alpha.get("/funds/ALPHA/papers").contains("ANN")
  })
}

test "a statement that can't be right is refused" {
  with_server(() => {
    alpha = add_fund("ALPHA")
    for (code, body) in [
      ("unknown_fund", statement([("BETA", 1)])),
      ("listed_twice", statement([], [("ANN", 1), ("ANN", 1)])),
      ("over_total", statement([], [("ANN", 50), ("BO", 51)])),
    ] {
      refused = alpha.post("/funds/ALPHA/statements", body)
      expect refused.status() == 400 and refused.text_at("error") == code
    }
  })
}

test "a fund submits at most 500 statements a day" {
  with_server(() => {
    (alpha, body) = (add_fund("ALPHA"), statement([]))
    for _ in 0..500 {
      expect alpha.post("/funds/ALPHA/statements", body).status() == 201
    }

    expect alpha.post("/funds/ALPHA/statements", body).status() == 429
    expect alpha.post("/funds/ALPHA/certificates", certificate(none, "LU")).status() == 201

    move_clock(24h)
    expect alpha.post("/funds/ALPHA/statements", body).status() == 201
  })
}
