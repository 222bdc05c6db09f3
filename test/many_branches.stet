// The lines take the most room when each has a branch of its own, which ends in a thirteenth fund.
// Such a payment is corrected twice, so that a list has to hold one large correction after another.
// It's then voided.
import ./bank { Bank, Sent, check, holders, start, stop }

fn main() {
  server = start()
  bank = Bank.open()

  // Each fund holds for all of the next layer, which makes 9 + 10 + 100 + 99,800 holdings.
  (upper, lower, ends) = (holders("U", 10), holders("L", 10), holders("E", 998))
  bank.register_all(ends)
  for fund in lower { _ = bank.add_fund(fund.code, ends, []) }
  for fund in upper { _ = bank.add_fund(fund.code, lower, []) }
  top = bank.add_chain(10, upper)
  bank.pay(top, 998_000_000_000_000)

  for percent in [35, 40] {
    bank.set_default(percent)
    lines = bank.settled().lines
    check(lines.size == 99_800, "each branch has a line")
    check(lines.all(line => line.tax == percent * 100_000_000), "each line bears the new rate")
  }

  _ = bank.abe.post_json<Sent>("/payments/P1/void", `{"reason":"Paid twice"}`)
  bank.set_default(45)
  check(bank.settled().tax == 399_200_000_000_000, "once it's void, it stays as it was")

  sizes = bank.corrections().map(made => (made.canceled.size, made.issued.size))
  check(sizes == [(99_800, 99_800), (99_800, 99_800)], "every line was corrected twice")

  totals = bank.corrections_of(top).map(made => (made.issued.size, made.tax_change))
  check(totals == List.filled(2, (0, 49_900_000_000_000)), "the top fund is told just the totals")
  own = bank.corrections_of(ends[0].code).map(made => (made.issued.size, made.tax_change))
  check(own == List.filled(2, (100, 50_000_000_000)), "a last fund is told of each of its lines")
  stop(server)
}
