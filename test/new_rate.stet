// A new rate changes every line of a payment with nearly 100,000 owners. The payment and its
// correction can be read, by the bank and the funds, before and after a restart.
import ./bank { Bank, check, holders, restart, start, stop }

fn check_corrected(bank: Bank) {
  payment = bank.settled()
  check(payment.lines.size == 99_950 and payment.tax == 34_982_500_000_000, "it bears the new rate")
  [made] = bank.corrections() else panic("it isn't so that there's one correction")
  check(made.tax_change == 4_997_500_000_000, "the correction has the difference")
  check(made.canceled.size == 99_950 and made.issued.size == 99_950, "every line was corrected")
  for fund in holders("R", 5) {
    [own] = bank.corrections_of(fund.code) else panic("it isn't so that each fund is told once")
    check(own.tax_change == 999_500_000_000, "each fund has a fifth of the difference")
    check(own.canceled.size == 19_990 and own.issued.size == 19_990, "each fund sees its owners")
  }
}

fn main() {
  var server = start()
  bank = Bank.open()
  retail = holders("R", 5)
  for fund in retail { _ = bank.add_fund(fund.code, [], holders("O", 19_990)) }
  bank.pay(bank.add_chain(11, retail), 99_950_000_000_000)
  payment = bank.settled()
  check(payment.lines.size == 99_950 and payment.tax == 29_985_000_000_000, "it bears the default")

  bank.set_default(35)
  check_corrected(bank)
  restart(edit server)
  check_corrected(bank)
  stop(server)
}
