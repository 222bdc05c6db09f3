import server/scenarios { kill, start }
import ../scenes { add_analyst, add_fund, certificate, log_in, with_server }

with scenarios

test "a certificate is saved once for each idempotency key, and outlasts a crash" {
  with_server(() => {
    alpha = add_fund("ALPHA")
    for _ in 0..2 {
      again = alpha.with_header("idempotency-key", "k")
      expect again.post("/funds/ALPHA/certificates", certificate("ANN", "DE")).status() == 201
    }

    kill()
    start([])
    listed = alpha.get("/funds/ALPHA/papers")
    expect listed.int_at("items.size") == 1
    expect listed.text_at("items.0.certificate.owner") == "ANN"
  })
}

test "a certificate with a bad field is refused" {
  with_server(() => {
    alpha = add_fund("ALPHA")
    for (field, body) in [
      ("owner", certificate("ann", "DE")),
      ("country", certificate("ANN", "de")),
      ("country", certificate("ANN", "DEU")),
      ("from", certificate("ANN", "DE", from: "2027-02-30")),
      ("through", certificate("ANN", "DE", through: "2026-12-31")),
    ] {
      refused = alpha.post("/funds/ALPHA/certificates", body)
      expect refused.status() == 400 and refused.text_at("field") == field
    }
  })
}

test "only a fund's own agents submit its papers, and only they and the bank read them" {
  with_server(() => {
    (alpha, beta, analyst) = (add_fund("ALPHA"), add_fund("BETA"), add_analyst("val"))
    for outsider in [beta, analyst, log_in("admin")] {
      expect outsider.post("/funds/ALPHA/certificates", certificate("ANN", "DE")).status() == 403
    }

    id = alpha.post("/funds/ALPHA/certificates", certificate("ANN", "DE")).text_at("id")
    expect analyst.get("/funds/ALPHA/papers/{id}").status() == 200
    expect analyst.get("/funds/NOBODY/papers").status() == 404
    expect beta.get("/funds/ALPHA/papers/{id}").status() == 404
    expect beta.get("/funds/BETA/papers/{id}").status() == 404
    expect beta.get("/funds/BETA/papers").int_at("items.size") == 0
  })
}
