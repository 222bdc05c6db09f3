import tasks
import server/scenarios { kill, move_clock, start }
import ../scenes {
  add_agent, add_analyst, add_fund, certificate, crowded_statement, log_in, statement, with_server,
}

with scenarios

test "a certificate is saved once for each idempotency key, and outlasts a crash" {
  with_server(() => {
    alpha = add_fund("ALPHA")
    for _ in 0..2 {
      again = alpha.with_header("idempotency-key", "k")
      expect again.post("/funds/ALPHA/certificates", certificate("ANN", "DE")).status() == 201
    }

    kill()
    start([])
    listed = alpha.get("/funds/ALPHA/papers")
    expect listed.int_at("items.size") == 1
    expect listed.text_at("items.0.certificate.owner") == "ANN"
  })
}

test "a certificate with a bad field is refused" {
  with_server(() => {
    alpha = add_fund("ALPHA")
    for (field, body) in [
      ("owner", certificate("ann", "DE")),
      ("country", certificate("ANN", "de")),
      ("country", certificate("ANN", "DEU")),
      ("from", certificate("ANN", "DE", from: "2027-02-30")),
      ("through", certificate("ANN", "DE", through: "2026-12-31")),
    ] {
      refused = alpha.post("/funds/ALPHA/certificates", body)
      expect refused.status() == 400 and refused.text_at("field") == field
    }
  })
}

test "only a fund's own agents submit its papers, and only they and the bank read them" {
  with_server(() => {
    (alpha, beta, analyst) = (add_fund("ALPHA"), add_fund("BETA"), add_analyst("val"))
    for outsider in [beta, analyst, log_in("admin")] {
      expect outsider.post("/funds/ALPHA/certificates", certificate("ANN", "DE")).status() == 403
    }

    id = alpha.post("/funds/ALPHA/certificates", certificate("ANN", "DE")).text_at("id")
    expect analyst.get("/funds/ALPHA/papers/{id}").status() == 200
    expect analyst.get("/funds/NOBODY/papers").status() == 404
    expect beta.get("/funds/ALPHA/papers/{id}").status() == 404
    expect beta.get("/funds/BETA/papers/{id}").status() == 404
    expect beta.get("/funds/BETA/papers").int_at("items.size") == 0
  })
}

test "a statement is shown in full on its own, but not in a list" {
  with_server(() => {
    (alpha, _) = (add_fund("ALPHA"), add_fund("BETA"))
    sent = alpha.post("/funds/ALPHA/statements", statement([("BETA", 60)], [("ANN", 40)]))
    shown = alpha.get("/funds/ALPHA/papers/{sent.text_at("id")}")
    expect shown.json_at("statement.owners") == `[{"code":"ANN","units":40}]`
    expect not alpha.get("/funds/ALPHA/papers").contains("ANN")
  })
}

test "a statement that can't be right is refused" {
  with_server(() => {
    alpha = add_fund("ALPHA")
    for (code, body) in [
      ("unknown_fund", statement([("BETA", 1)])),
      ("listed_twice", statement([], [("ANN", 1), ("ANN", 1)])),
      ("over_total", statement([], [("ANN", 50), ("BO", 51)])),
    ] {
      refused = alpha.post("/funds/ALPHA/statements", body)
      expect refused.status() == 400 and refused.text_at("error") == code
    }
  })
}

test "a fund submits at most 500 statements a day" {
  with_server(() => {
    (alpha, body) = (add_fund("ALPHA"), statement([]))
    for _ in 0..500 {
      expect alpha.post("/funds/ALPHA/statements", body).status() == 201
    }

    expect alpha.post("/funds/ALPHA/statements", body).status() == 429
    expect alpha.post("/funds/ALPHA/certificates", certificate(none, "LU")).status() == 201

    move_clock(24h)
    expect alpha.post("/funds/ALPHA/statements", body).status() == 201
  })
}

fn is_over_quota(reply: scenarios.Reply) -> Bool {
  reply.status() == 429 and reply.text_at("error") == "over_quota"
}

test "a fund's statements list at most 250,000 holders a day, whatever becomes of them" {
  set_time_limit(120s)
  with_server(() => {
    (alpha, beta, val) = (add_fund("ALPHA"), add_fund("BETA"), add_analyst("val"))
    (path, full) = ("/funds/ALPHA/statements", crowded_statement(20_000))
    ids = List.filled_by(12, _ => alpha.post(path, full).text_at("id"))
    expect val.post("/papers/{ids[0]}/return", `{"reason":"No stamp"}`).status() == 200
    expect is_over_quota(alpha.post(path, crowded_statement(10_001)))
    expect alpha.post(path, crowded_statement(10_000)).status() == 201
    expect is_over_quota(alpha.post(path, crowded_statement(1)))

    kill()
    start([])
    expect is_over_quota(alpha.post(path, crowded_statement(1)))
    expect is_over_quota(alpha.post(path, statement([("BETA", 1)])))
    expect alpha.get("/funds/ALPHA/papers").int_at("items.size") == 13
    expect alpha.post(path, statement([])).status() == 201
    expect alpha.post("/funds/ALPHA/certificates", certificate("ANN", "DE")).status() == 201
    expect beta.post("/funds/BETA/statements", full).status() == 201

    move_clock(24h)
    expect alpha.post(path, full).status() == 201
  })
}

test "when two agents race for the last of a day's holders, one gets them" {
  set_time_limit(120s)
  with_server(() => {
    agents = [add_fund("ALPHA"), add_agent("ALPHA", "amy")]
    (path, full) = ("/funds/ALPHA/statements", crowded_statement(20_000))
    for _ in 0..12 { expect agents[0].post(path, full).status() == 201 }
    expect agents[0].post(path, crowded_statement(9_998)).status() == 201

    // A circular statement is saved as returned, so it counts too.
    expect agents[0].post(path, statement([("ALPHA", 1)])).text_at("status") == "returned"
    statuses = simulate(only: [], () => tasks.map_index(2, i => {
      agents[i].post(path, crowded_statement(1)).status()
    }))

    expect statuses.sorted() == [201, 429]
  })
}
