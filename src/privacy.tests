// Each test runs in two worlds, which differ only in who one fund's owners are. The other funds
// then call every route, and have to be sent the same bytes in both, even when they're refused.
import server/scenarios { Reply, TestClient, anonymous }
import server/two_worlds
import ./main as server
import ./scenes { Bank, add_fund, certificate, dividend, first_admin, open_bank, statement }

with scenarios

// `two_worlds` tries every word of a scene in every combination of a read's inputs. A filing's
// reads have three, which is more requests than a test can hold. No fund may call those routes, and
// routes/filings.tests shows that they give every fund one refusal.
fn main() { server.serve(has_filings: false) }

fn with_server(scene: fn()) { scenarios.run(main, settings: first_admin, scene) }

// Has BETA's statement approved, with a certificate for its first owner. Returns the statement.
fn Bank.declare(self, owners: [(Str, Int)], country: Str) -> Reply {
  _ = @accept(@beta.post("/funds/BETA/certificates", certificate(owners[0].0, country)))
  sent = @beta.post("/funds/BETA/statements", statement([("GAMMA", 20)], owners))
  _ = @accept(sent)
  sent
}

test "neither the fund above nor the fund below can tell who a fund's owners are" {
  set_time_limit(5m)
  two_worlds.run(with_server, worlds => {
    (bank, gamma) = (open_bank(), add_fund("GAMMA"))
    _ = bank.accept(gamma.post("/funds/GAMMA/statements", statement([], [("GIL", 100)])))
    expect bank.val.post("/payments", dividend("P1")).status() == 201

    // The owners differ in name, number, country and units. BETA's tax is the same, since ALPHA is
    // meant to see that.
    hidden = worlds.secretly_either(
      owner: bank.beta,
      outsiders: [bank.alpha, gamma, anonymous()],
      () => bank.declare([("CY", 40), ("DI", 40)], "DE"),
      () => bank.declare([("ANN", 30), ("GIL", 20), ("ZED", 30)], "GB"),
    )

    _ = bank.settled("P1")
    expect bank.val.post("/payments", dividend("P2")).status() == 201

    // These name the hidden owners, or make a circle through BETA.
    for (fund, agent) in [("ALPHA", bank.alpha), ("GAMMA", gamma)] {
      for owner in ["CY", "ZED"] {
        _ = agent.post("/funds/{fund}/certificates", certificate(owner, "FR"))
        _ = agent.post("/funds/{fund}/statements", statement([("BETA", 1)], [(owner, 1)]))
        _ = agent.post("/funds/{fund}/statements", statement([(owner, 1)]))
      }

      id = hidden.text_at("id")
      for path in ["/funds/{fund}/papers/{id}", "/funds/BETA/papers/{id}"] {
        expect agent.get(path).status() == 404
      }

      for reference in ["P1", "P2"] {
        expect agent.get("/funds/{fund}/payments/{reference}").status() == 200
      }

      expect agent.get("/funds/{fund}/corrections").int_at("items.size") == 1
    }
  })
}

// Either way, BETA's tax falls by 360.
test "the fund above can't tell which of a fund's owners was refunded, or how much they hold" {
  set_time_limit(5m)
  two_worlds.run(with_server, worlds => {
    bank = open_bank()
    owners = statement([], [("CY", 40), ("DI", 30)])
    _ = bank.accept(bank.beta.post("/funds/BETA/statements", owners))
    expect bank.val.post("/payments", dividend("P1")).status() == 201
    _ = bank.accept(
      worlds.secretly_either(
        owner: bank.beta,
        outsiders: [bank.alpha],
        () => bank.beta.post("/funds/BETA/certificates", certificate("CY", "DE")),
        () => bank.beta.post("/funds/BETA/certificates", certificate("DI", "GB")),
      )
    )

    _ = bank.settled("P1")
    expect bank.alpha.get("/funds/ALPHA/corrections").int_at("items.0.tax_change") == -360
  })
}

test "a fund can't tell that another has submitted an owner's certificate" {
  set_time_limit(5m)
  two_worlds.run(with_server, worlds => {
    (alpha, beta) = (add_fund("ALPHA"), add_fund("BETA"))
    expect alpha.post("/funds/ALPHA/certificates", certificate("ANN", "DE")).status() == 201
    _ = worlds.secretly(owner: beta, outsiders: [alpha, anonymous()], () => {
      beta.post("/funds/BETA/certificates", certificate("ANN", "GB"))
    })

    worlds.also_get(["/funds/ALPHA/papers?limit=1"])
  })
}

test "a fund can't tell why a payment was voided" {
  set_time_limit(5m)
  two_worlds.run(with_server, worlds => {
    bank = open_bank()
    expect bank.val.post("/payments", dividend("P1")).status() == 201
    _ = worlds.secretly_either(
      owner: bank.abe,
      outsiders: [bank.alpha, bank.beta, anonymous()],
      () => bank.abe.post("/payments/P1/void", `{"reason":"Paid twice"}`),
      () => bank.abe.post("/payments/P1/void", `{"reason":"BETA is under investigation"}`),
    )

    id = bank.beta.post("/funds/BETA/certificates", certificate("BO", "GB")).text_at("id")
    for agent in [bank.alpha, bank.beta] {
      expect agent.post("/papers/{id}/return", `{"reason":"Paid twice"}`).status() == 403
    }

    worlds.also_get(["/funds/ALPHA/payments/P1", "/funds/BETA/payments/P1"])
  })
}
