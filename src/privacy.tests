// Each test runs in two worlds, which differ only in who one fund's owners are. The other funds
// then call every route, and have to be sent the same bytes in both, even when they're refused.
import settings
import server/saved_state
import server/saved_state_disk
import server/scenarios { Reply, anonymous }
import server/two_worlds
import ./headroom { HoldersAtStart }
import ./main as server
import ./routes/people
import ./scenes { Bank, add_fund, certificate, first_admin, open_bank, statement }
import ./state { database }

with scenarios

// `two_worlds` tries every word of a scene in every combination of a read's inputs. A filing's
// reads have three, which is more requests than a test can hold. No fund may call those routes, and
// routes/filings.tests shows that they give every fund one refusal.
fn main() {
  with saved_state.Store = saved_state_disk.open(database, server.store_options) {
    people.add_admin_from_env()
    with settings.Given = settings.give(HoldersAtStart(database.state().papers)) {
      server.Site.from_settings().serve(server.add_withholding_routes)
    }
  }
}

fn with_server(scene: fn()) { scenarios.run(main, settings: first_admin, scene) }

// Has BETA's statement approved, with a certificate for its first owner. Returns the statement.
fn Bank.declare_owners(self, owners: [(Str, Int)], country: Str) -> Reply {
  _ = @certify("BETA", owners[0].0, country)
  sent = @agent("BETA").post("/funds/BETA/statements", statement([("GAMMA", 20)], owners))
  _ = @accept(sent)
  sent
}

test "neither the fund above nor the fund below can tell who a fund's owners are" {
  set_time_limit(5m)
  two_worlds.run(with_server, worlds => {
    bank = open_bank(other_funds: ["GAMMA"])
    _ = bank.declare("GAMMA", [], [("GIL", 100)])
    bank.pay("P1")

    // The owners differ in name, number, country and units. BETA's tax is the same, since ALPHA is
    // meant to see that.
    hidden = worlds.secretly_either(
      owner: bank.agent("BETA"),
      outsiders: [bank.agent("ALPHA"), bank.agent("GAMMA"), anonymous()],
      () => bank.declare_owners([("CY", 40), ("DI", 40)], "DE"),
      () => bank.declare_owners([("ANN", 30), ("GIL", 20), ("ZED", 30)], "GB"),
    )

    _ = bank.settled("P1")
    bank.pay("P2")

    // These name the hidden owners, or make a circle through BETA.
    for fund in ["ALPHA", "GAMMA"] {
      agent = bank.agent(fund)
      for owner in ["CY", "ZED"] {
        _ = agent.post("/funds/{fund}/certificates", certificate(owner, "FR"))
        _ = agent.post("/funds/{fund}/statements", statement([("BETA", 1)], [(owner, 1)]))
        _ = agent.post("/funds/{fund}/statements", statement([(owner, 1)]))
      }

      id = hidden.text_at("id")
      for path in ["/funds/{fund}/papers/{id}", "/funds/BETA/papers/{id}"] {
        expect agent.get(path).status() == 404
      }

      for reference in ["P1", "P2"] {
        expect agent.get("/funds/{fund}/payments/{reference}").status() == 200
      }

      expect agent.get("/funds/{fund}/corrections").int_at("items.size") == 1
    }
  })
}

// Either way, BETA's tax falls by 360.
test "the fund above can't tell which of a fund's owners was refunded, or how much they hold" {
  set_time_limit(5m)
  two_worlds.run(with_server, worlds => {
    bank = open_bank()
    owners = statement([], [("CY", 40), ("DI", 30)])
    _ = bank.accept(bank.agent("BETA").post("/funds/BETA/statements", owners))
    bank.pay("P1")
    _ = bank.accept(
      worlds.secretly_either(
        owner: bank.agent("BETA"),
        outsiders: [bank.agent("ALPHA")],
        () => bank.agent("BETA").post("/funds/BETA/certificates", certificate("CY", "DE")),
        () => bank.agent("BETA").post("/funds/BETA/certificates", certificate("DI", "GB")),
      )
    )

    _ = bank.settled("P1")
    expect bank.agent("ALPHA").get("/funds/ALPHA/corrections").int_at("items.0.tax_change") == -360
  })
}

test "a fund can't tell that another has submitted an owner's certificate" {
  set_time_limit(5m)
  two_worlds.run(with_server, worlds => {
    (alpha, beta) = (add_fund("ALPHA"), add_fund("BETA"))
    expect alpha.post("/funds/ALPHA/certificates", certificate("ANN", "DE")).status() == 201
    _ = worlds.secretly(owner: beta, outsiders: [alpha, anonymous()], () => {
      beta.post("/funds/BETA/certificates", certificate("ANN", "GB"))
    })

    worlds.also_get(["/funds/ALPHA/papers?limit=1"])
  })
}

test "a fund can't tell why a payment was voided" {
  set_time_limit(5m)
  two_worlds.run(with_server, worlds => {
    bank = open_bank()
    bank.pay("P1")
    _ = worlds.secretly_either(
      owner: bank.abe,
      outsiders: [bank.agent("ALPHA"), bank.agent("BETA"), anonymous()],
      () => bank.abe.post("/payments/P1/void", `{"reason":"Paid twice"}`),
      () => bank.abe.post("/payments/P1/void", `{"reason":"BETA is under investigation"}`),
    )

    id = bank.agent("BETA").post("/funds/BETA/certificates", certificate("BO", "GB")).text_at("id")
    for agent in [bank.agent("ALPHA"), bank.agent("BETA")] {
      expect agent.post("/papers/{id}/return", `{"reason":"Paid twice"}`).status() == 403
    }

    worlds.also_get(["/funds/ALPHA/payments/P1", "/funds/BETA/payments/P1"])
  })
}
