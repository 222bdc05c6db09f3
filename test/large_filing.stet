// Two analysts make a filing of 50,000 entries at the same time, and it reads the same after a
// restart. Then as many of the largest payments are filed, whose totals don't fit in 64 bits.
import json
import tasks
import web
import ./bank { Bank, Entry, Sent, check, dividend, holders, restart, start, stop }

const count = 50_000

// This leaves out the totals, which here don't fit in `bank.Filing`'s Int.
data Filing is json.Json { entries: List<Entry> }

fn pay_all(bank: Bank, currency: Str, gross: Int) {
  references = holders(currency, count)
  _ = tasks.map_index(count, max_tasks: 64, i => {
    date = "2026-01-{(1 + i % 31).zero_pad(2)}"
    _ = bank.val.post_json<Sent>(
      "/payments",
      dividend(references[i].code, "A", gross, date, currency),
    )
  })
}

const largest_reply = 10_000_000

fn read(bank: Bank, path: Url) -> Text {
  bank.admin.request(path, web.Request { max_body: largest_reply }).text()
}

// Returns the filing, once it has checked that just one of the analysts made it.
fn file_twice(bank: Bank, currency: Str, tax: Str) -> Text {
  body: Text = `{"through":"2026-01-31","tax":` + "{tax}}"
  analysts = [bank.val, bank.abe]
  replies = tasks.map_index(2, i => {
    call = web.Request { method: "POST", body: :json(body), max_body: largest_reply }
    :response(reply) =
      analysts[i].send("/filings/US/{currency}", call) else panic("there was no reply")
    (reply.status, reply.lossy_text())
  })

  [(201, made), (409, refusal)] = replies.sorted() else panic("it isn't so that just one was made")
  check(refusal.contains(`"changed"`), "the other was told that the tax had changed")
  made
}

fn check_filed(bank: Bank, currency: Str, gross: Int, totals: (Str, Str)) -> Text {
  pay_all(bank, currency, gross)
  entries =
    json.decode<Filing>(read(bank, "/filings/US/{currency}/next?through=2026-01-31")).entries
  check(Set.of(entries.map(entry => entry.payment)).size == count, "each payment has an entry")
  check(entries.all(entry => entry.gross == gross and entry.tax == gross / 10 * 3), "each is whole")

  made = file_twice(bank, currency, totals.1)
  check(json.decode<Filing>(made).entries == entries, "the filing has the preview's entries")
  exact = "\"gross\":{totals.0},\"tax\":{totals.1},\"credit_before\":0,\"due\":{totals.1},"
  check(made.contains(exact), "its totals are exact")
  made
}

fn main() {
  var server = start()
  bank = Bank.open()
  bank.set_default(30, from: "2026-01-01")
  bank.register("A")

  dollars = check_filed(bank, "USD", 1_000, ("50000000", "15000000"))
  euros = check_filed(
    bank,
    "EUR",
    1_000_000_000_000_000,
    ("50000000000000000000", "15000000000000000000"),
  )
  restart(edit server)
  check(read(bank, "/filings/US/USD/1") == dollars, "the first reads the same after a restart")
  check(read(bank, "/filings/US/EUR/1") == euros, "so does the second")
  stop(server)
}
