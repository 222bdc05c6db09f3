// Steps that the scripts share, which drive the built server.
import exec
import json { Json }
import settings
import tasks
import web

const password = "a long password"

pub data Holding is Json { code: Text, units: Int }
pub data Line is Json { gross: Int, tax: Int, net: Int, basis: Text }
pub data Payment is Json { tax: Int, first_tax: Int, recheck_pending: Bool, lines: List<Line> }

pub data Correction is Json {
  payment: Text,
  tax_change: Int,
  canceled: List<Line>,
  issued: List<Line>,
}

pub data Sent is Json { id: Text = "", code: Text = "", token: Text = "" }
data Corrections is Json { items: List<Correction>, next: Text? }
data Progress is Json { recheck_pending: Bool }
data Payments is Json { items: List<Progress> }

pub fn check(holds: Bool, what: Str) {
  if not holds { panic("it isn't so that {what}") }
}

// Starts the server with the memory that README.md asks for, and waits until it says that it's
// ready.
pub fn start(folder: Str = "data") -> exec.Child {
  program = settings.program("PROGRAM") else panic("PROGRAM isn't set")
  options = exec.Start {
    output: :pipe,
    error: :inherit,
    overrides: exec.any_environment(),
    env: [
      exec.Variable { name: "ADMIN_NAME", value: "admin" },
      exec.Variable { name: "ADMIN_PASSWORD", value: password },
      exec.Variable { name: "DATA", value: folder },
      exec.Variable { name: "STET_MEMORY", value: "1G" },
    ],
  }

  :started(server) = exec.start(program, options) else panic("the server didn't start")
  check(Exec.stream(server, :output)?.next() is not none, "the server started")
  server
}

pub fn restart(edit server: exec.Child, folder: Str = "data") {
  _ = exec.stop(server, :kill, 0s)
  server = start(folder)
}

pub fn stop(server: exec.Child) {
  check(exec.stop(server, :term, 10s) is :exited(0), "the server stopped cleanly")
}

fn url() -> Url { settings.url("URL") else panic("URL isn't set") }

fn anonymous() -> web.Client { web.Client { site: web.site(url()), timeout: 30s } }

fn log_in(name: Str) -> web.Client {
  var client = anonymous()
  login = json.object().put("name", name).put("password", password).finish()
  client.auth = web.bearer_from_secret(copy client.post_json<Sent>("/login", login).token, url())
  client
}

fn join(invited: Sent, name: Str) -> web.Client {
  body = json.object().put("code", invited.code).put("password", password).finish()
  _ = anonymous().request("/join", web.Request { method: "POST", body: :json(body) })
  log_in(name)
}

// Returns whether the server had room for it.
pub fn offer(client: web.Client, path: Url, body: Str) -> Bool {
  status = client.send(path, web.Request { method: "POST", body: :json(body) }).status()
  check(status == 201 or status == 507, "it's saved, or refused for lack of room")
  status == 201
}

fn named(name: Str) -> Text { json.object().put("name", name).finish() }

// This many holders of a unit each, whose codes are as long as can be.
pub fn holders(prefix: Str, count: Int) -> List<Holding> {
  List.filled_by(count, i => Holding { code: "{prefix}{i.zero_pad(20 - prefix.size)}", units: 1 })
}

pub fn statement(funds: [Holding], owners: [Holding]) -> Text {
  json.object()
    .put("from", "2020-01-01")
    .put("through", "2027-12-31")
    .put("total_units", (funds + owners).sum(holding => holding.units))
    .put("funds", copy funds)
    .put("owners", copy owners)
    .finish()
}

pub fn certificate(owner: Text?) -> Text {
  var body = json.object().put("from", "2020-01-01").put("through", "2027-12-31")
  if owner is some(code) { body = body.put("owner", code) }
  body.put("name", "A name").put("country", "DE").put("serial", "1").finish()
}

pub data Bank { admin: web.Client, val: web.Client, abe: web.Client }

pub fn Bank.open() -> Bank {
  admin = log_in("admin")
  val = join(admin.post_json<Sent>("/analysts", named("val")), "val")
  abe = join(admin.post_json<Sent>("/analysts", named("abe")), "abe")
  bank = Bank { admin, val, abe }
  bank.set_default(30)
  bank
}

pub fn Bank.accept(self, submitted: Sent) {
  _ = @val.post_json<Sent>("/papers/{submitted.id}/validate", `{}`)
  _ = @abe.post_json<Sent>("/papers/{submitted.id}/approve", `{}`)
}

pub fn Bank.set_default(self, percent: Int, from: Str = "2027-01-01") {
  reduced = json.object().put("DE", 15)
  body = json.object().put("default_percent", percent).object("reduced_percent", reduced).finish()
  _ = @admin.request("/rates/US/{from}", web.Request { method: "PUT", body: :json(body) })
}

pub fn Bank.register(self, fund: Str) {
  _ = @admin.post_json<Sent>("/funds", json.object().put("code", fund).put("name", fund).finish())
}

pub fn Bank.register_all(self, funds: [Holding]) {
  _ = tasks.map_index(funds.size, max_tasks: 64, i => @register(funds[i].code))
}

// Registers a fund, and returns its agent.
pub fn Bank.add_agent(self, fund: Str) -> web.Client {
  @register(fund)
  name = fund.lower_ascii()
  join(@admin.post_json<Sent>("/funds/{fund}/agents", named(name)), name)
}

// The same, with its certificate and its statement approved.
pub fn Bank.add_fund(self, fund: Str, funds: [Holding], owners: [Holding]) -> web.Client {
  agent = @add_agent(fund)
  @accept(agent.post_json<Sent>("/funds/{fund}/certificates", certificate(none)))
  @accept(agent.post_json<Sent>("/funds/{fund}/statements", statement(funds, owners)))
  agent
}

// Adds a chain of funds whose last one holds for these, and returns the code of its first.
pub fn Bank.add_chain(self, length: Int, lowest: [Holding]) -> Text {
  chain = holders("F", length)
  for layer, fund in reverse chain {
    _ = @add_fund(
      fund.code,
      if layer == length - 1 { lowest } else { chain[layer + 1..layer + 2] },
      [],
    )
  }

  chain[0].code
}

// The body of a payment from the US.
pub fn dividend(reference: Str, fund: Str, gross: Int, date: Str, currency: Str = "USD") -> Text {
  json.object()
    .put("reference", reference)
    .put("fund", fund)
    .put("date", date)
    .put("country", "US")
    .put("currency", currency)
    .put("gross", gross)
    .finish()
}

// Records the payment P1.
pub fn Bank.pay(self, fund: Str, gross: Int) {
  _ = @val.post_json<Sent>("/payments", dividend("P1", fund, gross, "2027-02-15"))
}

pub data Entry is Json { payment: Text, kind: Text, gross: Int, tax: Int }
pub data Filing is Json { number: Int, tax: Int, entries: List<Entry> }

// Makes the filing that the preview shows.
pub fn Bank.file(self, currency: Str, through: Str) -> Filing {
  preview = @val.get_json<Filing>("/filings/US/{currency}/next?through={through}")
  body = json.object().put("through", through).put("tax", preview.tax).finish()
  check(@val.post_json<Filing>("/filings/US/{currency}", body) == preview, "the preview is filed")
  preview
}

pub const largest_reply = 100_000_000

pub fn Bank.is_any_pending(self, among_first: Int) -> Bool {
  @val.get_json<Payments>("/payments?limit={among_first}").items.any(paid => paid.recheck_pending)
}

// Returns P1, once no recheck is pending for the first payments.
pub fn Bank.settled(self) -> Payment {
  for _ in 0..120 {
    if not @is_any_pending(among_first: 2) {
      reply = @val.request("/payments/P1", web.Request { max_body: largest_reply })
      return reply.parse_json<Payment>()
    }

    _ = tasks.sleep(500ms)
  }

  panic("the recheck didn't finish")
}

// Reads P1's corrections by both routes, which have to agree.
pub fn Bank.corrections(self) -> List<Correction> {
  own = @all_pages("/payments/P1/corrections")
  check(
    @all_pages("/corrections").filter(made => made.payment == "P1") == own,
    "both routes give the same corrections",
  )
  own
}

pub fn Bank.corrections_of(self, fund: Str) -> List<Correction> {
  @all_pages("/funds/{fund}/corrections")
}

fn Bank.all_pages(self, path: Url) -> List<Correction> {
  var all = List<Correction>(), from: Text? = ""
  options = web.Request { max_body: largest_reply }
  while from is some(cursor) {
    page = @val.request("{path}?from={cursor}", options).parse_json<Corrections>()
    all.append(page.items)
    from = page.next
  }

  all
}
