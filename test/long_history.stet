// A payment a day passes through 20,000 funds. Those that were filed don't stop the next filing,
// and they can also be filed all at once.
import time { Date }
import ./bank { Bank, Entry, Sent, check, dividend, holders, start, stop }

// The first is 2020-01-01.
fn day(number: Int) -> Text {
  "{Date.of(2020, 1, 1)?.plus_days(number - 1) else panic("no such day")}"
}

fn record_payments() -> Bank {
  bank = Bank.open()
  bank.set_default(30, from: day(1))
  funds = holders("E", 20_000)
  bank.register_all(funds)
  _ = bank.add_fund("A", funds, [])
  for n in 1..=140 {
    _ = bank.val.post_json<Sent>("/payments", dividend("P{n}", "A", 2_000_000, day(n)))
  }

  bank
}

fn main() {
  server = start()
  bank = record_payments()
  for n in 10..=120 by 10 { _ = bank.file("USD", day(n)) }
  for n in 121..=128 { _ = bank.file("USD", day(n)) }
  one = bank.file("USD", "2020-05-08")
  entry = Entry { payment: "P129", kind: "new", gross: 2_000_000, tax: 600_000 }
  check(one.number == 21 and one.entries == [entry], "the 129th day's filing has one entry")
  rest = bank.file("USD", "2020-05-19")
  check(rest.entries.size == 11 and rest.tax == 6_600_000, "the next has the other eleven")
  stop(server)

  another = start(folder: "another")
  all = record_payments().file("USD", "2020-05-19")
  check(all.entries.size == 140 and all.tax == 84_000_000, "one filing can have them all")
  stop(another)
}
