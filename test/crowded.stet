// Other funds fill the memory with statements that nobody reviews. A new rate still reaches the
// largest payment and the small one behind it, and the bank can read and file them.
import ./bank {
  Bank, Holding, Sent, check, dividend, holders, offer, restart, start, statement, stop,
}

fn check_corrected(bank: Bank) {
  check(bank.settled().tax == 34_982_500, "P1 bears the new rate")
  check(bank.corrections().map(made => made.tax_change) == [4_997_500], "it has its correction")
}

fn crowd(others: Int) {
  var server = start(folder: "{others}")
  bank = Bank.open()
  bank.set_default(30, from: "2026-01-01")
  retail = holders("R", 5)
  for fund in retail { _ = bank.add_fund(fund.code, [], holders("O", 19_990)) }
  top = bank.add_chain(11, retail)
  _ = bank.add_fund("B", [], [Holding { code: "BOB", units: 1 }])
  _ = bank.val.post_json<Sent>("/payments", dividend("P1", top, 99_950_000, "2026-01-15"))
  _ = bank.val.post_json<Sent>("/payments", dividend("Q", "B", 10_000, "2026-02-01", "EUR"))

  largest = statement([], holders("O", 20_000))
  for fund in holders("X", others) {
    agent = bank.add_agent(fund.code)
    for _ in 0..12 { _ = offer(agent, "/funds/{fund.code}/statements", largest) }
  }

  restart(edit server, folder: "{others}")
  bank.set_default(35, from: "2026-01-01")
  check_corrected(bank)
  check(bank.file("EUR", "2026-02-28").tax == 3_500, "Q is filed at the new rate")
  restart(edit server, folder: "{others}")
  check_corrected(bank)
  stop(server)
}

fn main() {
  for others in [26, 16] { crowd(others) }
}
