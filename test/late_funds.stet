// A late statement can put thousands of funds on every payment that it bears on. The server mustn't
// approve more of those than it has the memory to correct, however they're spread over statements.
import json { Json }
import tasks
import web
import ./bank { Bank, Holding, Sent, check, dividend, holders, start, statement, stop }

// Registers a fund with this many payments, and returns its validated statement.
fn paid_fund(bank: Bank, fund: Str, payments: Int, funds: [Holding]) -> Sent {
  agent = bank.add_agent(fund)
  for i in 0..payments {
    _ = bank.val.post_json<Sent>("/payments", dividend("{fund}{i}", fund, 10_000, "2026-01-15"))
  }

  sent = agent.post_json<Sent>("/funds/{fund}/statements", statement(funds, []))
  bank.val.post_json<Sent>("/papers/{sent.id}/validate", `{}`)
}

fn approve(bank: Bank, paper: Sent) -> Int {
  bank.abe.send("/papers/{paper.id}/approve", web.Request { method: "POST" }).status() else 0
}

data Paper is Json { id: Text, status: Text }
data Papers is Json { items: List<Paper> }

fn check_refusal_changed_nothing(bank: Bank, paper: Sent) {
  waiting = bank.val.get_json<Papers>("/papers?status=validated").items
  check(waiting.map(listed => listed.id) == [paper.id], "it's still validated")
  check(not bank.is_any_pending(among_first: 1_000), "no payment is pending")
  check(bank.file("USD", "2026-01-31").tax == 1_500_000, "the payments can be filed")
  returned = bank.val.post_json<Paper>("/papers/{paper.id}/return", `{"reason":"Too many funds"}`)
  check(returned.status == "returned", "it can be returned")
}

// With 1 GB, there's room for under 200 payments through these funds.
fn main() {
  server = start()
  bank = Bank.open()
  bank.set_default(30, from: "2026-01-01")
  many = holders("E", 20_000)
  bank.register_all(many)

  too_much = paid_fund(bank, "A", 500, many)
  check(approve(bank, too_much) == 507, "one statement can be too much")
  check_refusal_changed_nothing(bank, too_much)

  lower = paid_fund(bank, "HUB", 0, many)
  upper = paid_fund(bank, "B", 500, [Holding { code: "HUB", units: 1 }])
  check([upper, lower].map(paper => approve(bank, paper)) == [200, 507], "so can one below another")

  rivals = ["C", "D", "F"].map(fund => paid_fund(bank, fund, 130, many))
  statuses = tasks.map_index(rivals.size, i => approve(bank, rivals[i]))
  check(statuses.sorted() == [200, 507, 507], "of several that each fit, just one is approved")
  stop(server)
}
