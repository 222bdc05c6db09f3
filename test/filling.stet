// Fills the memory until the server refuses more. The payment P1 then has to be corrected, and
// shown to the bank and the funds, before and after a restart.
import tasks
import web
import ./bank {
  Bank, Sent, certificate, check, dividend, holders, largest_reply, offer, restart, start,
  statement, stop,
}

// Each has 100,000 holdings, under ten or eleven layers of funds.
pub type Shape =
  | shared_owners  // One fund has every line, so its own correction is the largest.
  | own_funds      // Each line ends in a fund of its own, and late statements replace them all.

pub type Filler = statements | certificates | wide_payments

// Records P1, and returns the late papers, which are still to be reviewed.
fn set_up(bank: Bank, shape: Shape) -> List<Sent> {
  (retail, hub) = (holders("R", 5), holders("H", 1))
  var late = List<Sent>()
  match shape {
    :shared_owners => {
      agent = bank.add_fund(hub[0].code, [], holders("O", 19_990))
      for fund in retail { _ = bank.add_fund(fund.code, hub, []) }
      late.push(
        agent.post_json<Sent>(
          "/funds/{hub[0].code}/statements",
          statement([], holders("N", 19_990)),
        )
      )
    }
    :own_funds => for i, fund in retail {
      (was, now) = (holders("E{i}", 19_990), holders("G{i}", 19_990))
      bank.register_all(was + now)
      agent = bank.add_fund(fund.code, was, [])
      late.push(agent.post_json<Sent>("/funds/{fund.code}/statements", statement(now, [])))
    }
  }

  bank.pay(
    bank.add_chain(if shape is :shared_owners { 10 } else { 11 }, retail),
    999_500_000_000_000,
  )
  late
}

// A list of just over 16,384 holders has the most room to spare when it's read back.
fn fill(bank: Bank, filler: Filler) {
  many = holders("W", 16_400)
  if filler is :wide_payments {
    bank.register_all(many)
    _ = bank.add_fund("W", many, [])
    bank.set_default(30, from: "2020-01-01")
  }

  for fund in holders("X", 100) {
    agent = bank.add_agent(fund.code)
    saved = match filler {
      :statements =>
        tasks.map_index(15, _ => offer(agent, "/funds/{fund.code}/statements", statement([], many)))
      :certificates => tasks.map_index(
        50_000,
        max_tasks: 64,
        _ => offer(agent, "/funds/{fund.code}/certificates", certificate("ANN")),
      )
      :wide_payments => tasks.map_index(64, i => {
        offer(bank.val, "/payments", dividend("X{fund.code[18..]}-{i}", "W", 100, "2020-01-01"))
      })
    }

    if not saved.has(true) { return }
  }

  panic("the memory never filled")
}

fn check_shown(bank: Bank, shape: Shape, percent: Int, corrections: Int) {
  check(bank.settled().tax == percent * 9_995_000_000_000, "it bears the new rate")
  check(
    bank.corrections().map(made => made.issued.size) == List.filled(corrections, 99_950),
    "every line was corrected",
  )
  for prefix in ["F", if shape is :shared_owners { "H" } else { "R" }] {
    fund = holders(prefix, 1)[0].code
    check(bank.corrections_of(fund).size == corrections, "its funds are told")
    _ = bank.val.request("/funds/{fund}/payments/P1", web.Request { max_body: largest_reply })
  }
}

pub fn correct_when_full(shape: Shape, filler: Filler) {
  folder = "{shape.name}-{filler.name}"
  var server = start(folder)
  bank = Bank.open()
  late = set_up(bank, shape)
  fill(bank, filler)

  for paper in late { bank.accept(paper) }
  bank.set_default(35)
  check_shown(bank, shape, 35, corrections: 1)
  restart(edit server, folder)
  bank.set_default(40)
  check_shown(bank, shape, 40, corrections: 2)
  stop(server)
}
