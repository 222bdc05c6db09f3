// A fund with 20,000 payments has 20,000 certificates approved, which move no money. Then another
// fund has one approved. Both are up to date within a minute, and the second can be filed.
import json { Json }
import tasks
import web
import ./bank { Bank, Holding, Sent, certificate, check, dividend, start, stop }

data Cause is Json { id: Text }
data Correction is Json { payment: Text, tax_change: Int, causes: List<Cause> }
data Corrections is Json { items: List<Correction>, next: Text? }
data Preview is Json { recheck_pending: Bool }

fn add_paid_fund(bank: Bank, fund: Str, owner: Str, payments: Int, currency: Str) -> web.Client {
  agent = bank.add_fund(fund, [], [Holding { code: owner, units: 1 }])
  _ = tasks.map_index(payments, max_tasks: 64, i => {
    bank.val.post_json<Sent>(
      "/payments",
      dividend("{fund}{i}", fund, 10_000, "2026-01-15", currency),
    )
  })

  agent
}

fn is_pending(bank: Bank, currency: Str) -> Bool {
  bank.val.get_json<Preview>("/filings/US/{currency}/next?through=2026-01-31").recheck_pending
}

fn main() {
  server = start()
  bank = Bank.open()
  bank.set_default(30, from: "2026-01-01")
  a = add_paid_fund(bank, "A", "ANN", 20_000, "USD")
  b = add_paid_fund(bank, "B", "BOB", 1_000, "EUR")
  strangers = tasks.map_index(20_000, max_tasks: 64, i => {
    a.post_json<Sent>("/funds/A/certificates", certificate("X{i}"))
  })

  for sent in strangers { bank.accept(sent) }
  bobs = b.post_json<Sent>("/funds/B/certificates", certificate("BOB"))
  bank.accept(bobs)

  approved = Clock.monotonic()
  while is_pending(bank, "EUR") or is_pending(bank, "USD") {
    check(Clock.monotonic() - approved < 1m, "both funds are up to date within a minute")
    _ = tasks.sleep(1s)
  }

  made = bank.val.get_json<Corrections>("/corrections?limit=1000")
  corrected = Set.of(made.items.map(item => item.payment))
  check(made.next is none and corrected.size == 1_000, "there are just 1,000 corrections")
  check(corrected.all(payment => payment.starts_with("B")), "they're for B's payments")
  check(
    made.items.all(item => item.tax_change == -1_500 and item.causes == [Cause { id: bobs.id }]),
    "each is a refund for Bob's certificate",
  )
  check(bank.file("EUR", "2026-01-31").tax == 1_500_000, "B's payments are filed")
  stop(server)
}
