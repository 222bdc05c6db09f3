import server/scenarios { Reply, anonymous, kill, start, wait }
import ../scenes {
  Bank, add_analyst, add_fund, certificate, dividend, log_in, statement, with_server,
}

with scenarios

// A fund's list, once the rechecks have ended.
fn Bank.list_of(self, fund: Str) -> Reply {
  wait(10s)
  @val.get("/funds/{fund}/corrections")
}

fn items_in(reply: Reply) -> List<Item> { json.decode_strict<List<Item>>(reply.json_at("items")) }

fn Bank.items_of(self, fund: Str) -> List<Item> { items_in(@list_of(fund)) }

fn written(lines: [LineView]) -> Text {
  lines.map(line => "({line.owner else "-"}, {line.gross}, {line.tax})").join(" ")
}

fn Item.moves(self) -> Text { "{written(@canceled)} to {written(@issued)}" }

fn Item.changes(self) -> (Int, Int) { (@tax_change, @net_change) }

fn paper(fund: Str, id: Str) -> Cause { :paper(correction.PaperCause { fund, id }) }

// The ticket's funds are A and B, and its papers are for 2026.
fn Bank.send(self, fund: Str, kind: Str, body: Str) -> Text {
  agent = if fund == "A" { @alpha } else { @beta }
  @accept(agent.post("/funds/{fund}/{kind}", body))
}

fn Bank.certify(self, fund: Str, owner: Str?, country: Str) -> Text {
  @send(fund, "certificates", certificate(owner, country, "2026-01-01", "2026-12-31"))
}

fn Bank.declare(self, fund: Str, owners: [(Str, Int)]) -> Text {
  @send(fund, "statements", statement([], owners, "2026-01-01", "2026-12-31"))
}

fn Bank.set_default(self, percent: Int) {
  rates = `{"reduced_percent":{"DE":15},"default_percent":` + "{percent}}"
  expect @admin.put("/rates/US/2026-01-01", rates).status() == 200
}

fn ticket_bank() -> Bank {
  (alpha, beta) = (add_fund("A"), add_fund("B"))
  (val, abe) = (add_analyst("val"), add_analyst("abe"))
  bank = Bank { admin: log_in("admin"), val, abe, alpha, beta }
  bank.set_default(30)
  for fund in ["A", "B"] { _ = bank.certify(fund, none, "LU") }
  _ = bank.declare("A", [("ANN", 60), ("ART", 40)])
  _ = bank.declare("B", [("BOB", 100)])
  bank
}

fn Bank.late_certificate_is_listed(self) {
  expect @val.post("/payments", dividend("P1", "A", "2026-01-15")).status() == 201
  expect @list_of("A").body == `{"items":[]}`
  id = @certify("A", "ANN", "DE")
  [item] = @items_of("A") else panic("A has one item")
  expect item.payment == "P1" and item.currency == "USD" and item.changes() == (-900, 900)
  expect item.moves() == "(ANN, 6000, 1800) to (ANN, 6000, 900)"
  expect item.causes == [paper("A", id)]

  // A is the only fund on P1, so every other field is as the bank has it.
  expect @list_of("A").body.replace(`"currency":"USD",`, "") == @val.get("/corrections").body
}

fn Bank.new_shares_are_listed(self) {
  _ = @declare("A", [("ANN", 50), ("ART", 50)])
  [_, item] = @items_of("A") else panic("A has two items")
  expect item.moves() == "(ANN, 6000, 900) (ART, 4000, 1200) to (ANN, 5000, 750) (ART, 5000, 1500)"
  expect item.changes() == (150, -150)
  _ = @certify("A", "ART", "JP")
  expect @items_of("A").size == 2
}

fn Bank.new_table_is_listed(self) {
  euros = dividend("P2", "B", "2026-01-20", 20_000).replace("USD", "EUR")
  expect @val.post("/payments", euros).status() == 201
  @set_default(25)
  [_, _, item] = @items_of("A") else panic("A has three items")
  expect item.moves() == "(ART, 5000, 1500) to (ART, 5000, 1250)" and item.tax_change == -250
  expect json.encode(item.causes) == `[{"type":"rates","country":"US","from":"2026-01-01"}]`
  expect @alpha.get("/funds/A/payments/P1").int_at("total.tax") == 3_000 - 900 + 150 - 250
  [other] = @items_of("B") else panic("B has one item")
  expect other.payment == "P2" and other.currency == "EUR" and other.tax_change == -1_000
}

fn Bank.new_owner_is_listed(self) {
  _ = @declare("B", [("BEA", 100)])
  [_, item] = @items_of("B") else panic("B has two items")
  expect item.moves() == "(BOB, 20000, 5000) to (BEA, 20000, 5000)" and item.changes() == (0, 0)
}

fn Bank.list_is_paged(self) {
  all = @items_of("A")
  first = @alpha.get("/funds/A/corrections?limit=2")
  rest = @alpha.get("/funds/A/corrections?limit=2&from={first.text_at("next")}")
  expect items_in(first) == all[..2] and items_in(rest) == all[2..]
  expect not rest.body.contains(`"next"`)
  expect items_in(@alpha.get("/funds/A/corrections?after={all[0].id}")) == all[1..]
  expect @alpha.get("/funds/A/corrections?after={all[2].id}").body == `{"items":[]}`
}

fn Bank.items_outlast_voiding(self) {
  listed = @list_of("A")
  @void("P1")
  anns = listed.text_at("items.0.causes.0.id")
  expect @val.post("/papers/{anns}/revoke", `{"reason":"Forged"}`).status() == 200
  expect @list_of("A").body == listed.body
  kill()
  start([])
  expect @list_of("A").body == listed.body
}

fn Bank.others_are_refused(self) {
  path = "/funds/A/corrections"
  for banker in [@val, @admin] { expect banker.get(path).body == @alpha.get(path).body }
  expect anonymous().get(path).status() == 401 and @beta.get(path).status() == 404
  expect @alpha.get("{path}?limit=0").status() == 400
  expect @val.get("/funds/NONE/corrections").status() == 404
  all = @val.get("/corrections")
  expect all.int_at("items.size") == 5 and not all.body.contains("currency")
  expect @alpha.get("/corrections").status() == 403
}

test "each fund is told of its corrections, in the ticket's seven cases" {
  with_server(() => {
    bank = ticket_bank()
    bank.late_certificate_is_listed()
    bank.new_shares_are_listed()
    bank.new_table_is_listed()
    bank.new_owner_is_listed()
    bank.list_is_paged()
    bank.items_outlast_voiding()
    bank.others_are_refused()
  })
}
