// These tests find every route by themselves, including any that's added later.
import json
import server/access_test { Customer }
import server/request_search
import server/scenarios
import ./scenes {
  Bank, add_agent, add_analyst, add_fund, certificate, log_in, register, with_server,
}

with scenarios

// A customer is a fund. It has a payment that was corrected and filed, and a paper at each step of
// review.
fn set_up_fund(name: Str) -> Customer {
  code = name.upper_ascii()
  (agent, spare) = (add_fund(code), add_agent(code, "{name}-spare"))
  (val, abe) = (add_analyst("{name}-val"), add_analyst("{name}-abe"))
  agents = Map.of_pairs([(code, agent)])
  bank = Bank { admin: log_in("admin"), val, abe, agents, year: 2027 }
  bank.set_default(30, from: "2027-01-01")
  bank.pay("{code}-1", fund: code)

  // The search can replay this filing whatever has happened, unlike the one below.
  expect val.post("/filings/US/EUR", `{"through":"2027-02-28","tax":0}`).status() == 201

  (owner, certificates) = ("{code}-OWNER", "/funds/{code}/certificates")
  (left, right) = ("{code}-LEFT", "{code}-RIGHT")
  for below in [left, right] { register(bank.admin, below) }
  _ = bank.declare(code, [(left[..], 10), (right[..], 10)], [(owner[..], 50), ("NO-PAPERS", 10)])
  _ = bank.certify(code, none, "LU")
  _ = bank.certify(code, owner, "DE")
  validated = agent.post(certificates, certificate(owner, "FR")).text_at("id")
  expect val.post("/papers/{validated}/validate", "").status() == 200
  expect agent.post(certificates, certificate(owner, "GB")).status() == 201
  _ = bank.settled("{code}-1")
  tax = val.get("/filings/US/USD/next?through=2027-02-28").int_at("tax")
  filing = json.object().put("through", "2027-02-28").put("tax", tax).finish()
  expect val.post("/filings/US/USD", filing).status() == 201

  people = bank.admin.get("/people")
  spare_id = people.text_at("items.{people.int_at("items.size") - 3}.id")
  Customer {
    people: [agent],
    staff: [bank.admin, val, abe],
    staff_only: ["/* except /funds/:fund/* /join /login /logout /password", "/funds/:fund/agents"],
    leavers: [(spare, bank.admin.new_request("DELETE", "/people/{spare_id}", ""))],
  }
}

test "each route keeps funds apart, and keeps them out of the bank's work" {
  set_time_limit(5m)

  access_test.run(with_server, set_up_fund, [
    // An invitation works for whoever the admin hands its code to. routes/people.tests shows that a
    // dismissed person's own code doesn't.
    :shared_input("POST /join", "code"),
    :outlives_removal("POST /join"),
    // A fund may hold for any other registered fund.
    :shared_input("POST /funds/:fund/statements", "code"),
  ])
}

// The search sends its requests as `people`, so the bank's staff are among them here.
fn set_up_everyone(name: Str) -> Customer {
  fund = set_up_fund(name)
  Customer { people: fund.staff + fund.people }
}

test "no sequence of requests breaks a rule or gets a 500" (seed: request_search.Seed) {
  set_time_limit(5m)
  request_search.run(with_server, seed, set_up_everyone)
}
