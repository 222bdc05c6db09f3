// Runs the largest payment through the built server: twelve layers of funds with the longest codes,
// 20,000 holdings and the largest amount. It's corrected across a kill, and has to add up.
import exec
import json { Json }
import settings
import tasks
import web

const password = "a long password"
const gross = 1_000_000_000_000_000
const layers = 12
const owners = 20_000 - (layers - 1)

data Holding is Json { code: Text, units: Int }
data Line is Json { gross: Int, tax: Int, net: Int, basis: Text }
data Payment is Json { tax: Int, first_tax: Int, recheck_pending: Bool, lines: List<Line> }
data Correction is Json { tax_change: Int, issued: List<Line> }
data Corrections is Json { items: List<Correction> }
data Sent is Json { id: Text = "", code: Text = "", token: Text = "" }

fn check(holds: Bool, what: Str) {
  if not holds { panic("it isn't so that {what}") }
}

// Starts the server, and waits until it says that it's ready.
fn start() -> exec.Child {
  program = settings.program("PROGRAM") else panic("PROGRAM isn't set")
  options = exec.Start {
    output: :pipe,
    error: :inherit,
    overrides: exec.any_environment(),
    env: [
      exec.Variable { name: "ADMIN_NAME", value: "admin" },
      exec.Variable { name: "ADMIN_PASSWORD", value: password },
    ],
  }

  :started(server) = exec.start(program, options) else panic("the server didn't start")
  check(Exec.stream(server, :output)?.next() is not none, "the server started")
  server
}

fn url() -> Url { settings.url("URL") else panic("URL isn't set") }

fn anonymous() -> web.Client { web.Client { site: web.site(url()) } }

fn log_in(name: Str) -> web.Client {
  var client = anonymous()
  login = json.object().put("name", name).put("password", password).finish()
  client.auth = web.bearer_from_secret(copy client.post_json<Sent>("/login", login).token, url())
  client
}

fn join(invited: Sent, name: Str) -> web.Client {
  body = json.object().put("code", invited.code).put("password", password).finish()
  _ = anonymous().request("/join", web.Request { method: "POST", body: :json(body) })
  log_in(name)
}

fn named(name: Str) -> Text { json.object().put("name", name).finish() }

data Bank { admin: web.Client, val: web.Client, abe: web.Client }

fn Bank.accept(self, submitted: Sent) {
  _ = @val.post_json<Sent>("/papers/{submitted.id}/validate", `{}`)
  _ = @abe.post_json<Sent>("/papers/{submitted.id}/approve", `{}`)
}

fn Bank.set_default(self, percent: Int) {
  reduced = json.object().put("DE", 15)
  body = json.object().put("default_percent", percent).object("reduced_percent", reduced).finish()
  _ = @admin.request("/rates/US/2027-01-01", web.Request { method: "PUT", body: :json(body) })
}

fn fund_code(layer: Int) -> Text { "F{layer.zero_pad(19)}" }
fn owner_code(number: Int) -> Text { "O{number.zero_pad(19)}" }

fn statement(funds: List<Holding>, held: List<Holding>) -> Text {
  json.object()
    .put("from", "2027-01-01")
    .put("through", "2027-12-31")
    .put("total_units", (funds + held).sum(holding => holding.units))
    .put("funds", funds)
    .put("owners", held)
    .finish()
}

fn certificate(owner: Text?) -> Text {
  var body = json.object().put("from", "2027-01-01").put("through", "2027-12-31")
  if owner is some(code) { body = body.put("owner", code) }
  body.put("name", "A name").put("country", "DE").put("serial", "1").finish()
}

// The lowest fund comes first, since a statement can only name funds that are registered.
fn Bank.add_layers(self) {
  for layer in reverse 0..layers {
    fund = fund_code(layer)
    _ = @admin.post_json<Sent>("/funds", json.object().put("code", fund).put("name", fund).finish())
    agent =
      join(@admin.post_json<Sent>("/funds/{fund}/agents", named("agent{layer}")), "agent{layer}")
    @accept(agent.post_json<Sent>("/funds/{fund}/certificates", certificate(none)))

    held = if layer == layers - 1 {
      statement([], List.filled_by(owners, i => Holding {
        code: owner_code(i),
        units: 40_000_000_000 + i,
      }))
    } else {
      statement([Holding { code: fund_code(layer + 1), units: 1 }], [])
    }

    @accept(agent.post_json<Sent>("/funds/{fund}/statements", held))
  }
}

fn Bank.settled(self) -> Payment {
  for _ in 0..120 {
    payment = @val.get_json<Payment>("/payments/P1")
    if not payment.recheck_pending { return payment }
    _ = tasks.sleep(1s)
  }

  panic("the recheck didn't finish")
}

fn main() {
  var server = start()
  admin = log_in("admin")
  val = join(admin.post_json<Sent>("/analysts", named("val")), "val")
  abe = join(admin.post_json<Sent>("/analysts", named("abe")), "abe")
  bank = Bank { admin, val, abe }
  bank.set_default(30)
  bank.add_layers()
  _ = bank.val.post_json<Sent>(
    "/payments",
    json.object()
      .put("reference", "P1")
      .put("fund", fund_code(0))
      .put("date", "2027-02-15")
      .put("country", "US")
      .put("currency", "USD")
      .put("gross", gross)
      .finish(),
  )

  // Between them, these two change every line.
  (agent, lowest) = (log_in("agent{layers - 1}"), fund_code(layers - 1))
  bank.accept(agent.post_json<Sent>("/funds/{lowest}/certificates", certificate(owner_code(0))))
  bank.set_default(25)
  _ = exec.stop(server, :kill, 0s)
  server = start()

  payment = bank.settled()
  check(payment.lines.size == owners, "each owner has a line")
  check(payment.lines.sum(line => line.tax + line.net) == gross, "the lines add up")
  check(payment.lines.count(line => line.basis == "reduced") == 1, "one owner has relief")

  reply = bank.val.request("/corrections", web.Request { max_body: 50_000_000 })
  corrections = reply.parse_json<Corrections>().items
  check(corrections.any(made => made.issued.size >= owners - 1), "every line was corrected")
  check(
    corrections.sum(made => made.tax_change) == payment.tax - payment.first_tax,
    "the corrections add up",
  )
  check(exec.stop(server, :term, 10s) is :exited(0), "the server stopped cleanly")
}
