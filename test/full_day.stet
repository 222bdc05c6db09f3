// One agent sends the largest statement 500 times, four at once. After a restart, another fund's
// certificate and an analyst's payment are still accepted.
import tasks
import web
import ./bank { Bank, Sent, certificate, check, holders, restart, start, statement, stop }

fn main() {
  var server = start()
  bank = Bank.open()
  agent = bank.add_fund("A", [], holders("O", 10_000))
  other = bank.add_fund("B", [], holders("O", 1))

  largest = statement([], holders("O", 20_000))
  statuses = tasks
    .map_index(4, _ => List.filled_by(125, _ => {
      agent.send("/funds/A/statements", web.Request { method: "POST", body: :json(largest) })
        .status()
    }))
    .flat_map(sent => sent)

  restart(edit server)
  _ = other.post_json<Sent>("/funds/B/certificates", certificate("ANN"))
  bank.pay("B", 10_000)
  check(statuses.count(status => status == 201) == 12, "250,000 holders were accepted")
  check(statuses.count(status => status == 429) == 488, "the rest were over the quota")
  stop(server)
}
