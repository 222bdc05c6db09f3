import tasks
import server/scenarios { Reply, anonymous, kill, start, wait }
import ../breakdown { Line }
import ../samples { line_on }
import ../scenes { Bank, crowded_statement, open_bank, statement, with_server }

with scenarios

// A fund's list, once the rechecks have ended.
fn Bank.list_of(self, fund: Str) -> Reply {
  wait(10s)
  @val.get("/funds/{fund}/corrections")
}

fn items_in(reply: Reply) -> List<Item> { json.decode_strict<List<Item>>(reply.json_at("items")) }

fn Bank.items_of(self, fund: Str) -> List<Item> { items_in(@list_of(fund)) }

fn written(lines: [LineView]) -> Text {
  lines.map(line => "({line.owner else "-"}, {line.gross}, {line.tax})").join(" ")
}

fn Item.moves(self) -> Text { "{written(@canceled)} to {written(@issued)}" }

fn Item.changes(self) -> (Int, Int) { (@tax_change, @net_change) }

fn paper(fund: Str, id: Str) -> Cause { :paper(correction.PaperCause { fund, id }) }

// The next seven functions follow one another, in the test below them.
fn Bank.late_certificate_is_listed(self) {
  @pay("P1", "A", "2026-01-15")
  expect @list_of("A").body == `{"items":[]}`
  id = @certify("A", "ANN", "DE")
  [item] = @items_of("A") else panic("A has one item")
  expect item.payment == "P1" and item.currency == "USD" and item.changes() == (-900, 900)
  expect item.moves() == "(ANN, 6000, 1800) to (ANN, 6000, 900)"
  expect item.causes == [paper("A", id)]

  // A is the only fund on P1, so every other field is as the bank has it.
  expect @list_of("A").body.replace(`"currency":"USD",`, "") == @val.get("/corrections").body
}

fn Bank.new_shares_are_listed(self) {
  _ = @declare("A", [], [("ANN", 50), ("ART", 50)])
  [_, item] = @items_of("A") else panic("A has two items")
  expect item.moves() == "(ANN, 6000, 900) (ART, 4000, 1200) to (ANN, 5000, 750) (ART, 5000, 1500)"
  expect item.changes() == (150, -150)
  _ = @certify("A", "ART", "JP")
  expect @items_of("A").size == 2
}

fn Bank.new_table_is_listed(self) {
  @pay("P2", "B", "2026-01-20", 20_000, currency: "EUR")
  @set_default(25, from: "2026-01-01")
  [_, _, item] = @items_of("A") else panic("A has three items")
  expect item.moves() == "(ART, 5000, 1500) to (ART, 5000, 1250)" and item.tax_change == -250
  expect json.encode(item.causes) == `[{"type":"rates","country":"US","from":"2026-01-01"}]`
  expect @agent("A").get("/funds/A/payments/P1").int_at("total.tax") == 3_000 - 900 + 150 - 250
  [other] = @items_of("B") else panic("B has one item")
  expect other.payment == "P2" and other.currency == "EUR" and other.tax_change == -1_000
}

fn Bank.new_owner_is_listed(self) {
  _ = @declare("B", [], [("BEA", 100)])
  [_, item] = @items_of("B") else panic("B has two items")
  expect item.moves() == "(BOB, 20000, 5000) to (BEA, 20000, 5000)" and item.changes() == (0, 0)
}

fn Bank.list_is_paged(self) {
  all = @items_of("A")
  first = @agent("A").get("/funds/A/corrections?limit=2")
  rest = @agent("A").get("/funds/A/corrections?limit=2&from={first.text_at("next")}")
  expect items_in(first) == all[..2] and items_in(rest) == all[2..]
  expect not rest.body.contains(`"next"`)
  expect items_in(@agent("A").get("/funds/A/corrections?after={all[0].id}")) == all[1..]
  expect @agent("A").get("/funds/A/corrections?after={all[2].id}").body == `{"items":[]}`

  newer = "/funds/A/corrections?limit=1&after={all[0].id}"
  expect items_in(@agent("A").get("{newer}&from={@agent("A").get(newer).text_at("next")}"))
    == all[2..]
}

fn Bank.items_outlast_voiding(self) {
  listed = @list_of("A")
  @void("P1")
  @revoke(listed.text_at("items.0.causes.0.id"))
  expect @list_of("A").body == listed.body
  kill()
  start([])
  expect @list_of("A").body == listed.body
}

fn Bank.others_are_refused(self) {
  path = "/funds/A/corrections"
  for banker in [@val, @admin] { expect banker.get(path).body == @agent("A").get(path).body }
  expect anonymous().get(path).status() == 401 and @agent("B").get(path).status() == 404
  expect @agent("A").get("{path}?limit=0").status() == 400
  expect @val.get("/funds/NONE/corrections").status() == 404
  all = @val.get("/corrections")
  expect all.int_at("items.size") == 5 and not all.body.contains("currency")
  expect @agent("A").get("/corrections").status() == 403
}

test "a fund's list has its own corrections for good, in pages, and other funds can't read it" {
  with_server(() => {
    bank = Bank(["A", "B"], year: 2026)
    for fund in ["A", "B"] { _ = bank.certify(fund, none, "LU") }
    _ = bank.declare("A", [], [("ANN", 60), ("ART", 40)])
    _ = bank.declare("B", [], [("BOB", 100)])

    bank.late_certificate_is_listed()
    bank.new_shares_are_listed()
    bank.new_table_is_listed()
    bank.new_owner_is_listed()
    bank.list_is_paged()
    bank.items_outlast_voiding()
    bank.others_are_refused()
  })
}

test "a fund is told only the change in the total of a fund that it holds for" {
  with_server(() => {
    bank = open_bank()
    bank.pay("P1")
    id = bank.certify("BETA", "BO", "GB")
    [above] = bank.items_of("ALPHA") else panic("ALPHA has one item")
    expect above.changes() == (-1_200, 1_200) and above.moves() == " to "
    expect above.causes.is_empty()
    expect bank.list_of("ALPHA").json_at("items.0.funds")
      == `{"BETA":{"gross_change":0,"tax_change":-1200,"net_change":1200}}`

    [own] = bank.items_of("BETA") else panic("BETA has one item")
    expect own.moves() == "(BO, 6000, 1800) to (BO, 6000, 600)"
    expect own.causes == [paper("BETA", id)]
    expect not bank.list_of("BETA").body.contains("ALPHA")
  })
}

test "a fund that loses relief to a fund above is told so, but not which one" {
  with_server(() => {
    bank = open_bank()
    _ = bank.certify("BETA", "BO", "GB")
    id = bank.certify("ALPHA", none, "LU")
    bank.pay("P1")
    bank.revoke(id)
    listed = bank.list_of("BETA")
    expect listed.text_at("items.0.issued.0.basis") == "no_fund_certificate"
    for hidden in ["ALPHA", "ANN", id[..]] { expect not listed.body.contains(hidden) }
  })
}

test "a fund is told when it's put on a payment, and when it's taken off" {
  with_server(() => {
    bank = open_bank(other_funds: ["GAMMA"])
    bank.pay("P1")
    _ = bank.declare("ALPHA", [("GAMMA", 60)], [("ANN", 40)])
    [on] = bank.items_of("GAMMA") else panic("GAMMA has one item")
    expect on.moves() == " to (-, 6000, 1800)" and on.changes() == (1_800, 4_200)
    expect bank.agent("GAMMA").get("/funds/GAMMA/payments/P1").int_at("total.net") == 4_200

    [off] = bank.items_of("BETA") else panic("BETA has one item")
    expect off.moves() == "(BO, 6000, 1800) to " and off.changes() == (-1_800, -4_200)
    expect bank.agent("BETA").get("/funds/BETA/payments/P1").status() == 404

    above = bank.list_of("ALPHA")
    expect above.int_at("items.0.net_change") == 0
    expect above.int_at("items.0.funds.BETA.gross_change") == -6_000
    expect above.int_at("items.0.funds.GAMMA.gross_change") == 6_000
  })
}

test "a fund isn't told when money only moves below it, or comes to it by other branches" {
  with_server(() => {
    bank = open_bank(other_funds: ["GAMMA"])
    bank.pay("P1")
    _ = bank.declare("BETA", [], [("CY", 100)])
    expect bank.list_of("ALPHA").body == `{"items":[]}` and bank.items_of("BETA").size == 1

    _ = bank.declare("GAMMA", [("BETA", 100)])
    split = statement([("BETA", 20), ("GAMMA", 40)], [("ANN", 40)])
    _ = bank.accept(bank.agent("ALPHA").post("/funds/ALPHA/statements", split))
    expect bank.items_of("ALPHA").size == 1 and bank.items_of("BETA").size == 1
  })
}

test "a large correction fills a page, for the bank and for its fund" {
  set_time_limit(120s)
  with_server(() => {
    (bank, references) = (Bank(["A"], year: 2026), ["P1", "P2", "P3"])
    _ = bank.accept(bank.agent("A").post("/funds/A/statements", crowded_statement(20_000, 2026)))
    for reference in references { bank.pay(reference, "A", "2026-01-15", 2_000_000) }
    bank.set_default(35, from: "2026-01-01")
    wait(10s)
    for path in ["/corrections", "/funds/A/corrections"] {
      var from = ""
      for reference in references {
        page = json.parse(bank.val.get("{path}?limit=1000&from={from}").body)
        item = page.at("items").item(0)
        expect page.at("items").items().count() == 1 and item.at("payment").text() == reference
        expect item.at("tax_change").int() == 100_000
        for lines in ["canceled", "issued"] { expect item.at(lines).items().count() == 20_000 }
        from = page.at("next").opt_text() else ""
        expect from.is_empty() == (reference == "P3")
      }
    }
  })
}

fn item_for(fund: Str, canceled: [Line], issued: [Line]) -> Item {
  made = Correction {
    payment: "P1",
    at: Moment.epoch(),
    causes: [],
    canceled: packing.pack(canceled),
    issued: packing.pack(issued),
  }

  item_of(fund, "1", "USD", made)
}

test "an item leaves out a line that only changed branches, and an owner whose money is the same" {
  was = [
    line_on("A/F", "ANN", 100, 30),
    line_on("A/F", "BO", 100, 30),
    line_on("A/B/F", "ANN", 100, 30),
  ]
  now = [
    line_on("A/C/F", "ANN", 100, 30),
    line_on("A/C/F", "BO", 60, 18),
    line_on("A/D/F", "BO", 40, 12),
  ]
  item = item_for("F", was, now)
  expect item.moves() == "(ANN, 100, 30) to " and item.changes() == (-30, -70)
}

test "an owner isn't mistaken for a fund that has the same code" {
  item = item_for("A", [line_on("A", "B", 100, 30)], [line_on("A/B", "B", 100, 30)])
  expect item.moves() == "(B, 100, 30) to " and item.funds?.get("B")?.net_change == 70
}

test "the order of the funds doesn't show whose lines were canceled" {
  now = [line_on("A/B", "BO", 50, 15), line_on("A/C", "CY", 50, 15)]
  expect item_for("A", [line_on("A/C", "CY", 100, 30)], now).funds?.keys() == ["B", "C"]
}

// There are few of each thing, so that lines often cancel out. An owner may have a fund's code.
type Party = a | b | c
type Small = Int where 0 <= it <= 2
data Drawn { first: Party, below: List<Party>, owner: Party?, tax: Small, net: Small }

fn Party.code(self) -> Text { @name.upper_ascii() }

fn Drawn.line(self) -> Line {
  path = Set.of([@first] + @below).map(fund => fund.code()).join("/")
  line_on(path, @owner?.code(), @tax + @net, @tax)
}

test "a fund gets an item just when the money of one of its holders has changed" (
  was: List<Drawn>,
  now: List<Drawn>,
  both: List<Drawn>,
) {
  canceled = packing.pack((both + was).map(drawn => drawn.line()))
  issued = packing.pack((now + both).map(drawn => drawn.line()))
  told = flows.funds_changed(canceled, issued)
  for fund in Party.all.map(party => party.code()) {
    changes = changes_by_holder(all_seen_by(fund, canceled), all_seen_by(fund, issued))
    expect told.has(fund) == not changes.is_empty()
  }
}

// Asks once for the item after the last one that it has. A request that fails adds nothing.
fn ask_for_next(bank: Bank, fund: Str, edit booked: List<Item>) {
  reply =
    bank.agent(fund).get("/funds/{fund}/corrections?limit=1&after={booked.last()?.id else ""}")
  if reply.end is :status(200) { booked.append(items_in(reply)) }
}

fn keep_asking(bank: Bank, fund: Str) -> List<Item> {
  var booked = List<Item>()
  for _ in 0..6 {
    ask_for_next(bank, fund, edit booked)
    wait(1ms)
  }

  booked
}

test "whatever fails, funds that ask while corrections are made get each of theirs once" {
  set_time_limit(5m)
  with_server(() => {
    (bank, references) = (open_bank(), ["P1", "P2", "P3"])
    for reference in references { bank.pay(reference) }
    _ = bank.certify("BETA", "BO", "GB")
    wait(5s - 2ms)
    (alphas, betas) = simulate(() => {
      tasks.all(() => keep_asking(bank, "ALPHA"), () => keep_asking(bank, "BETA"))
    })

    for reference in references { _ = bank.settled(reference) }
    for (fund, early) in [("ALPHA", alphas), ("BETA", betas)] {
      var booked = copy early
      for _ in references { ask_for_next(bank, fund, edit booked) }
      expect booked.size == 3 and booked == bank.items_of(fund)
    }
  })
}
