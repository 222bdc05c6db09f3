// A slow, plain version of the bank, written from SPEC.md and NOTES.md. It calls none of the
// server's code. Generated actions are taken in both, and then their payments and filings have
// to agree.
import json { Json }
import server/scenarios { Reply, kill, move_clock, start }
import ./scenes { Bank, certificate, statement, with_server }

// There are few of each thing, so that actions often meet.
type Fund = alpha | beta | gamma
type Owner = ann | bo
type Residence = de | gb | br
type Month = Int where 1 <= it <= 3
type Units = Int where 0 <= it <= 20

fn Fund.code(self) -> Text { @name.upper_ascii() }
fn Owner.code(self) -> Text { @name.upper_ascii() }

// Units are out of 100, for each fund and then each owner.
type Says = resident(Owner?, Residence) | holds_for([Int; 5])
type Review = waiting | approved | returned | revoked
data Filed { id: Text, fund: Fund, says: Says, from: Month, through: Month, review: Review }

// `void` is the breakdown that it had when it was voided.
data Paid { fund: Fund, month: Month, gross: Int, first: Ledger, void: Ledger? = none }

data SentEntry is Json { payment: Text, date: Text, kind: Text, gross: Int, tax: Int }
data Report { through: Month, entries: List<SentEntry>, due: Int, body: Text }

type Model {
  papers: List<Filed> = [],
  paid: List<Paid> = [],
  defaults: [Int; 3] = [30, 0, 0],
  reports: List<Report> = [],
}

fn Model.latest(self, fund: Fund, month: Month, is_wanted: fn(Says) -> Bool) -> Says? {
  paper = try @papers.last_where(paper => {
    paper.fund == fund
      and paper.from <= month <= paper.through
      and is_wanted(paper.says)
      and paper.review is :approved | :revoked
  })

  if paper.review is :approved { paper.says } else { none }
}

fn Model.residence(self, fund: Fund, owner: Owner?, month: Month) -> Residence? {
  says = @latest(fund, month, says => says is :resident(whose, _) and whose == owner)
  if says is some(:resident(_, country)) { country } else { none }
}

fn Model.units(self, fund: Fund, month: Month) -> [Int; 5] {
  if @latest(fund, month, says => says is :holds_for(_)) is some(:holds_for(units)) {
    units
  } else {
    [0; 5]
  }
}

fn Model.leads_to(self, units: [Int; 5], goal: Fund, month: Month) -> Bool {
  Fund.all.any(fund => {
    units[Int(fund)] > 0 and (fund == goal or @leads_to(@units(fund, month), goal, month))
  })
}

fn Model.is_circular(self, paper: Filed) -> Bool {
  :holds_for(units) = paper.says else return false
  [1, 2, 3].any(
    month => paper.from <= month <= paper.through and @leads_to(units, paper.fund, month)
  )
}

fn Says.is_about_same(self, other: Says) -> Bool {
  match (self, other) {
    (:resident(whose, _), :resident(others, _)) => whose == others
    (:holds_for(_), :holds_for(_)) => true
    else => false
  }
}

// Whether, with this paper approved, the last word on one of its days would be a revoked paper's.
// Papers begin and end on the 15th, so each span is such a day, or the days between two of them.
fn Model.would_leave_gap(self, at: Int) -> Bool {
  own = @papers[at]
  [(1, 1), (1, 2), (2, 2), (2, 3), (3, 3)].any(((first, last)) => {
    decider = @papers[at + 1..].last_where(paper => {
      paper.fund == own.fund
        and paper.says.is_about_same(own.says)
        and paper.from <= first
        and last <= paper.through
        and paper.review is :approved | :revoked
    })

    own.from <= first and last <= own.through and decider?.review == some(:revoked)
  })
}

// A month with a default of 0 has no table of its own.
fn Model.percent(self, branch: [Fund], owner: Owner?, month: Month) -> Int {
  default = @defaults[..month].last_where(percent => percent > 0) else panic("January has a table")
  if owner is none or branch.any(fund => @residence(fund, none, month) is none) { return default }
  match @residence(branch[branch.size - 1], owner, month) {
    some(:de) => 15
    some(:gb) => 10
    else => default
  }
}

// Hands out the cents that are left one at a time, each to whoever is furthest below their share.
fn shares_of(gross: Int, units: [Int]) -> List<Int> {
  var shares = units.map(count => gross * count / 100)
  while shares.sum() < gross {
    var neediest = 0
    for i, count in units {
      if gross * count - 100 * shares[i] > gross * units[neediest] - 100 * shares[neediest] {
        neediest = i
      }
    }

    shares[neediest] += 1
  }

  shares
}

// The gross amount and the tax at the end of each branch.
type Ledger = Map<Text, (Int, Int)>

fn book(edit ledger: Ledger, branch: [Text], owner: Text?, gross: Int, tax: Int) {
  key = "{branch.join("/")} {owner else "-"}"
  (gross_so_far, tax_so_far) = ledger.get(key) else (0, 0)
  ledger[key] = (gross_so_far + gross, tax_so_far + tax)
  ledger.retain((_, amounts) => amounts != (0, 0))
}

fn Model.follow(self, branch: [Fund], month: Month, gross: Int, edit ledger: Ledger) {
  units = @units(branch[branch.size - 1], month)
  for i, share in shares_of(gross, units[..] + [100 - units.sum()]) {
    if Fund.all.get(i) is some(fund) {
      if units[i] > 0 { @follow(branch + [fund], month, share, edit ledger) }
      continue
    }

    owner = Owner.all.get(i - 3)
    tax = (share * @percent(branch, owner, month) + 50) / 100
    book(edit ledger, branch.map(fund => fund.code()), owner?.code(), share, tax)
  }
}

data SentLine is Json { branch: List<Text>, owner: Text?, gross: Int, tax: Int, net: Int }
data SentCorrection is Json { id: Text, canceled: List<SentLine>, issued: List<SentLine> }

fn book_all(edit ledger: Ledger, lines: [SentLine], sign: Int = 1) {
  for line in lines {
    expect line.tax + line.net == line.gross
    book(edit ledger, line.branch, line.owner, sign * line.gross, sign * line.tax)
  }
}

fn ledger_in(reply: Reply) -> Ledger {
  var ledger: Ledger = Map()
  book_all(edit ledger, json.decode<List<SentLine>>(reply.json_at("lines")))
  ledger
}

fn Model.breakdown(self, paid: Paid) -> Ledger {
  if paid.void is some(stood) { return stood }
  var ledger: Ledger = Map()
  @follow([paid.fund], paid.month, paid.gross, edit ledger)
  ledger
}

// What a fund passes to each of its holders, by whatever branch it came.
fn part_of(ledger: Ledger, fund: Fund) -> Ledger {
  var part: Ledger = Map()
  for key, (gross, tax) in ledger {
    (path, owner) = key.cut(' ')
    branch: List<Text> = path.split('/').map(code => copy code)
    at = branch.find(fund.code()) else continue
    holder: Text? = if at == branch.size - 1 { owner } else { none }
    book(edit part, branch[at..].first_items(2), holder, gross, tax)
  }

  part
}

fn tax_in(ledger: Ledger) -> Int { ledger.values().sum(((_, tax)) => tax) }
fn net_in(ledger: Ledger) -> Int { ledger.values().sum(((gross, tax)) => gross - tax) }

// One of the bank's corrections, as the whole breakdown before it and after it.
data Step { id: Text, payment: Text, was: Ledger, now: Ledger }

data SentChange is Json { gross_change: Int, tax_change: Int, net_change: Int }

data SentItem is Json {
  id: Text,
  payment: Text,
  tax_change: Int,
  net_change: Int,
  canceled: List<SentLine>,
  issued: List<SentLine>,
  funds: Map<Text, SentChange> = Map(),
}

// A fund has an item for just the steps that changed its part, and can book each one.
fn expect_told(bank: Bank, fund: Fund, steps: [Step]) {
  own = steps.filter(step => part_of(step.was, fund) != part_of(step.now, fund))
  sent = bank.val.get("/funds/{fund.code()}/corrections?limit=1000").json_at("items")
  items = json.decode<List<SentItem>>(sent)
  expect items.map(item => (item.id, item.payment)) == own.map(step => (step.id, step.payment))
  for i, item in items {
    (was, now) = (part_of(own[i].was, fund), part_of(own[i].now, fund))
    expect tax_in(was) + item.tax_change == tax_in(now)
    expect net_in(was) + item.net_change == net_in(now)

    var booked = was
    book_all(edit booked, item.canceled, -1)
    book_all(edit booked, item.issued)
    for holder, change in item.funds {
      expect change.tax_change + change.net_change == change.gross_change
      book(edit booked, [fund.code(), holder], none, change.gross_change, change.tax_change)
    }

    expect booked == now
  }
}

fn Model.expect_agreement(self, bank: Bank) {
  var steps = List<Step>()
  for i, paid in @paid {
    expected = @breakdown(paid)
    expect ledger_in(bank.settled("P{i}")) == expected

    var corrected = paid.first
    sent = bank.val.get("/payments/P{i}/corrections").json_at("items")
    for made in json.decode<List<SentCorrection>>(sent) {
      was = copy corrected
      book_all(edit corrected, made.canceled, -1)
      book_all(edit corrected, made.issued)
      steps.push(Step { id: made.id, payment: "P{i}", was, now: corrected })
    }

    expect corrected == expected
  }

  steps.sort_by(step => step.id[..])
  for fund in Fund.all { expect_told(bank, fund, steps) }

  for i, report in @reports {
    expect bank.val.get("/filings/US/USD/{i + 1}").body == report.body
  }
}

// This keeps no running totals, and goes through every earlier entry each time.
fn Model.entries_through(self, through: Month) -> List<SentEntry> {
  var entries = List<SentEntry>()
  for i, paid in @paid {
    if paid.month > through { continue }
    payment = "P{i}"
    earlier = @reports.flat_map(report => report.entries).filter(entry => entry.payment == payment)
    amounts = if paid.void is none { @breakdown(paid).values() } else { [] }
    gross = amounts.sum(line => line.0) - earlier.sum(entry => entry.gross)
    tax = amounts.sum(line => line.1) - earlier.sum(entry => entry.tax)
    kind = if not earlier.is_empty() {
      if paid.void is none { "correction" } else { "void" }
    } else if @reports.any(report => paid.month <= report.through) {
      "late"
    } else {
      "new"
    }

    if gross != 0 or tax != 0 {
      entries.push(SentEntry { payment, date: date_in(paid.month), kind, gross, tax })
    }
  }

  entries.sorted_by(entry => "{entry.date} {entry.payment}")
}

// This doesn't wait for rechecks unless it's told to, so a filing of stale tax would be noticed.
fn Model.file(edit self, bank: Bank, through: Month) {
  entries = @entries_through(through)
  (gross, tax) = (entries.sum(entry => entry.gross), entries.sum(entry => entry.tax))
  body = json.object().put("through", date_in(through)).put("tax", tax).finish()
  var sent = bank.val.post("/filings/US/USD", body)
  if @reports.any(report => report.through > through) {
    expect sent.text_at("error") == "out_of_order"
    return
  }

  if sent.status() == 409 {
    expect sent.text_at("error") == "recheck_pending"
    for i, paid in @paid {
      if paid.month <= through { _ = bank.settled("P{i}") }
    }

    sent = bank.val.post("/filings/US/USD", body)
  }

  expect json.decode<List<SentEntry>>(sent.json_at("entries")) == entries
  expect sent.int_at("number") == @reports.size + 1
  expect sent.int_at("gross") == gross and sent.int_at("tax") == tax

  // The credit is whatever the country has been paid beyond all the tax that was filed.
  credit = @reports.sum(report => report.due - report.entries.sum(entry => entry.tax))
  due = if tax > credit { tax - credit } else { 0 }
  expect sent.int_at("credit_before") == credit and sent.int_at("due") == due
  expect sent.int_at("credit_after") == credit + due - tax
  @reports.push(Report { through, entries, due, body: sent.body })
}

type Gross = Int where 1 <= it <= 100_000
type Default = Int where 15 <= it <= 40

type Action =
  | certify(Fund, Owner?, Residence, Month, Month, is_accepted: Bool)
  | state(Fund, [Units; 5], Month, Month, is_accepted: Bool)
  | advance(paper: u8)  // This approves one that's waiting, or revokes one that's approved.
  | set_default(Month, Default)
  | pay(Fund, Month, Gross)
  | void(payment: u8)
  | file(Month)
  | crash
  | compare

type Actions = List<Action> where it.size <= 24

fn date_in(month: Month) -> Text { "2027-0{month}-15" }

fn Model.submit(edit self, bank: Bank, take paper: Filed, is_accepted: Bool) {
  (from, through) = (date_in(paper.from), date_in(paper.through))
  agent = bank.agent(paper.fund.code())
  sent = match paper.says {
    :resident(owner, country) => agent.post(
      "/funds/{paper.fund.code()}/certificates",
      certificate(owner?.code(), country.name.upper_ascii(), from, through),
    )
    :holds_for(units) => {
      funds =
        [("ALPHA", units[0]), ("BETA", units[1]), ("GAMMA", units[2])].filter(held => held.1 > 0)
      owners = [("ANN", units[3]), ("BO", units[4])].filter(held => held.1 > 0)
      agent.post("/funds/{paper.fund.code()}/statements", statement(funds, owners, from, through))
    }
  }

  is_returned = @is_circular(paper)
  expect sent.text_at("status") == if is_returned { "returned" } else { "submitted" }
  @papers.push(Filed {
    ..paper,
    id: sent.text_at("id"),
    review: if is_returned { :returned } else { :waiting },
  })

  if is_accepted { @advance(bank, @papers.size - 1) }
}

fn Model.advance(edit self, bank: Bank, at: Int) {
  paper = @papers[at]
  if paper.review is :approved {
    bank.revoke(paper.id)
    @papers[at].review = :revoked
  } else if paper.review is :waiting {
    _ = bank.val.post("/papers/{paper.id}/validate", "")
    is_approved = bank.abe.post("/papers/{paper.id}/approve", "").status() == 200
    expect is_approved == not (@is_circular(paper) or @would_leave_gap(at))
    @papers[at].review = if is_approved { :approved } else { :returned }
  }
}

fn Model.act(edit self, bank: Bank, action: Action) {
  match action {
    :certify(fund, owner, country, a, b, is_accepted) =>
      @submit(bank, unsent(fund, :resident(owner, country), a, b), is_accepted)
    :state(fund, units, a, b, is_accepted) => {
      // An odd count stands for no holding of a fund, or most statements would be circular.
      var held = [0; 5]
      for i, count in units {
        held[i] = if i < 3 and count % 2 == 1 { 0 } else { count }
      }

      @submit(bank, unsent(fund, :holds_for(held), a, b), is_accepted)
    }
    :advance(at) => @advance(bank, at % @papers.size)
    :set_default(month, percent) => {
      bank.set_default(percent, from: "2027-0{month}-01")
      @defaults[month - 1] = percent
    }
    :pay(fund, month, gross) => {
      reference = "P{@paid.size}"
      bank.pay(reference, fund.code(), date_in(month), gross)
      @paid.push(Paid {
        fund,
        month,
        gross,
        first: ledger_in(bank.val.get("/payments/{reference}")),
      })
    }
    :void(drawn) => {
      at = drawn % @paid.size
      status = bank.abe.post("/payments/P{at}/void", `{"reason":"Wrong"}`).status()
      expect status == if @paid[at].void is none { 200 } else { 409 }
      if status == 200 { @paid[at].void = ledger_in(bank.val.get("/payments/P{at}")) }
    }
    :file(through) => @file(bank, through)
    :crash => {
      kill()
      start([])
    }
    :compare => @expect_agreement(bank)
  }
}

fn unsent(fund: Fund, says: Says, a: Month, b: Month) -> Filed {
  Filed { id: "", fund, says, from: min(a, b), through: max(a, b), review: :waiting }
}

// Every run begins with a payment whose branches part and meet, and whose papers are complete.
// The first two papers are left waiting, behind later ones that may be revoked.
fn opening() -> List<Action> {
  var actions: List<Action> = [
    :set_default(1, 30),
    :pay(:alpha, 2, 99_999),
    :state(:alpha, [0, 10, 0, 20, 20], 1, 3, false),
    :certify(:alpha, :ann, :gb, 1, 2, false),
    :certify(:alpha, :ann, :br, 2, 3, true),
    :advance(2),
    :state(:alpha, [0, 20, 18, 19, 0], 1, 3, true),
    :state(:beta, [0, 0, 16, 7, 20], 1, 3, true),
    :state(:gamma, [0, 0, 0, 20, 13], 1, 3, true),
  ]
  for fund in Fund.all {
    actions.push(:certify(fund, none, :br, 1, 3, true))
    actions.push(:certify(fund, :ann, :de, 1, 3, true))
    actions.push(:certify(fund, :bo, :gb, 1, 3, true))
  }

  actions + [:pay(:alpha, 1, 12_345), :pay(:beta, 3, 777), :file(1)]
}

test "breakdowns, corrections and filings agree with a plain model" (actions: Actions)
    with scenarios {
  set_time_limit(120s)
  with_server(() => {
    move_clock(31 * 24h)  // so that March can be filed
    bank = Bank(["ALPHA", "BETA", "GAMMA"], year: 2027)
    var model = Model {}
    for action in opening() + actions + [:compare] { model.act(bank, action) }

    // Whatever is still waiting is reviewed last, after all the papers that came later.
    for at in 0..model.papers.size {
      if model.papers[at].review is :waiting { model.advance(bank, at) }
    }

    model.file(bank, 3)
    model.expect_agreement(bank)
  })
}
