// Runs the largest payment through the built server: twelve layers of funds with the longest codes,
// 100,000 holdings and the largest amount. It's corrected across a kill, and has to add up.
import ./bank { Bank, Holding, Sent, certificate, check, holders, restart, start, stop }

const gross = 1_000_000_000_000_000
const owners = 100_000 - 10 - 5  // The chain has ten holdings, and its last fund has five.

fn main() {
  var server = start()
  bank = Bank.open()
  retail = holders("R", 5)
  held = holders("O", owners / 5)
  uneven = List.filled_by(held.size, i => Holding { ..held[i], units: 40_000_000_000 + i })
  agents = retail.map(fund => bank.add_fund(fund.code, [], uneven))
  bank.pay(bank.add_chain(11, retail), gross)

  // Between them, these two change every line.
  late = certificate(held[0].code)
  bank.accept(agents[0].post_json<Sent>("/funds/{retail[0].code}/certificates", late))
  bank.set_default(25)
  restart(edit server)

  payment = bank.settled()
  check(payment.lines.size == owners, "each owner has a line")
  check(payment.lines.sum(line => line.tax + line.net) == gross, "the lines add up")
  check(payment.lines.count(line => line.basis == "reduced") == 1, "one owner has relief")

  corrections = bank.corrections()
  check(corrections.any(made => made.issued.size >= owners - 1), "every line was corrected")
  check(
    corrections.sum(made => made.tax_change) == payment.tax - payment.first_tax,
    "the corrections add up",
  )
  stop(server)
}
