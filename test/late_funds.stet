// A late statement can put thousands of funds on every payment that it bears on. The server mustn't
// approve more of those than it has the memory to correct, however they're spread over statements.
import tasks
import web
import ./bank { Bank, Holding, Sent, check, dividend, holders, start, statement, stop }

// Registers a fund with this many payments, and returns its validated statement.
fn paid_fund(bank: Bank, fund: Str, payments: Int, funds: [Holding]) -> Sent {
  agent = bank.add_agent(fund)
  for i in 0..payments {
    _ = bank.val.post_json<Sent>("/payments", dividend("{fund}{i}", fund, 10_000, "2027-02-15"))
  }

  sent = agent.post_json<Sent>("/funds/{fund}/statements", statement(funds, []))
  bank.val.post_json<Sent>("/papers/{sent.id}/validate", `{}`)
}

fn approve(bank: Bank, paper: Sent) -> Int {
  bank.abe.send("/papers/{paper.id}/approve", web.Request { method: "POST" }).status() else 0
}

// With 1 GB, there's room for under 200 payments through these funds.
fn main() {
  server = start()
  bank = Bank.open()
  many = holders("E", 20_000)
  bank.register_all(many)

  check(approve(bank, paid_fund(bank, "A", 500, many)) == 507, "one statement can be too much")

  lower = paid_fund(bank, "HUB", 0, many)
  upper = paid_fund(bank, "B", 500, [Holding { code: "HUB", units: 1 }])
  check([upper, lower].map(paper => approve(bank, paper)) == [200, 507], "so can one below another")

  rivals = ["C", "D", "F"].map(fund => paid_fund(bank, fund, 130, many))
  statuses = tasks.map_index(rivals.size, i => approve(bank, rivals[i]))
  check(statuses.sorted() == [200, 507, 507], "of several that each fit, just one is approved")
  stop(server)
}
