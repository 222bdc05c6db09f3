// Steps that the scenario tests share. A scene runs the real server on a simulated network, disk
// and clock.
import json
import server/scenarios { Reply, TestClient, anonymous, as_user, becomes_true }
import ./main
import ./samples { holdings }

pub const first_admin: [Str] = ["ADMIN_NAME=admin", "ADMIN_PASSWORD=admin password"]

pub fn with_server(scene: fn()) { scenarios.run(main.main, settings: first_admin, scene) }

pub fn log_in(name: Str) -> TestClient {
  login = json.object().put("name", name).put("password", "{name} password").finish()
  as_user(name).with_login(anonymous().post("/login", login))
}

pub fn join(code: Str, password: Str) -> Reply {
  anonymous().post("/join", json.object().put("code", code).put("password", password).finish())
}

fn invite(path: Str, name: Str) -> TestClient {
  invited = log_in("admin").post(path, json.object().put("name", name).finish())
  expect join(invited.text_at("code"), "{name} password").status() == 204
  log_in(name)
}

pub fn add_analyst(name: Str) -> TestClient { invite("/analysts", name) }

pub fn add_agent(fund: Str, name: Str) -> TestClient { invite("/funds/{fund}/agents", name) }

pub fn register(admin: TestClient, code: Str) {
  fund = json.object().put("code", code).put("name", "Fund {code}").finish()
  expect admin.post("/funds", fund).status() == 201
}

// Registers a fund, and returns its agent.
pub fn add_fund(code: Str) -> TestClient {
  register(log_in("admin"), code)
  add_agent(code, "{code.lower_ascii()}-agent")
}

// The body of a certificate, which is for the fund itself if there's no owner.
pub fn certificate(
  owner: Str?,
  country: Str,
  from: Str = "2027-01-01",
  through: Str = "2027-12-31",
) -> Text {
  var body = json.object().put("name", "A name").put("country", country).put("serial", "1")
  if owner is some(code) { body = body.put("owner", code) }
  body.put("from", from).put("through", through).finish()
}

// The body of a statement of 100 units.
pub fn statement(
  funds: [(Str, Int)],
  owners: [(Str, Int)] = [],
  from: Str = "2027-01-01",
  through: Str = "2027-12-31",
) -> Text {
  json.object()
    .put("total_units", 100)
    .put("funds", holdings(funds))
    .put("owners", holdings(owners))
    .put("from", from)
    .put("through", through)
    .finish()
}

// The body of a statement for a year, whose owners have a unit each.
pub fn crowded_statement(owners: Int, year: Int = 2027) -> Text {
  codes = List.filled_by(owners, i => "N{i}")
  json.object()
    .put("total_units", owners)
    .put("owners", holdings(codes.map(code => (code[..], 1))))
    .put("from", "{year}-01-01")
    .put("through", "{year}-12-31")
    .finish()
}

// The body of a payment.
pub fn dividend(
  reference: Str,
  fund: Str = "ALPHA",
  date: Str = "2027-02-15",
  gross: Int = 10_000,
  country: Str = "US",
  currency: Str = "USD",
) -> Text {
  json.object()
    .put("reference", reference)
    .put("fund", fund)
    .put("date", date)
    .put("country", country)
    .put("currency", currency)
    .put("gross", gross)
    .finish()
}

// The analysts are Val and Abe. `agents` is by fund, and `year` is the one that papers cover.
pub data Bank {
  admin: TestClient,
  val: TestClient,
  abe: TestClient,
  agents: Map<Text, TestClient>,
  year: Int,
}

// The funds have no papers, and the US has a default of 30% from the start of the year.
pub fn Bank.new(funds: [Str], year: Int) -> Bank {
  var agents = Map<Text, TestClient>()
  for fund in funds { agents[fund] = add_fund(fund) }
  (val, abe) = (add_analyst("val"), add_analyst("abe"))
  bank = Bank { admin: log_in("admin"), val, abe, agents, year }
  bank.set_default(30, from: "{year}-01-01")
  bank
}

pub fn Bank.agent(self, fund: Str) -> TestClient {
  @agents.get(fund) else panic("the bank was made with that fund")
}

// Sets a rate table, whose reduced rates are 15% for DE and 10% for GB.
pub fn Bank.set_default(self, percent: Int, from: Str, country: Str = "US") {
  reduced = json.object().put("DE", 15).put("GB", 10)
  rates = json.object().put("default_percent", percent).object("reduced_percent", reduced).finish()
  expect @admin.put("/rates/{country}/{from}", rates).status() == 200
}

// Validates and approves the paper that was just submitted, and returns its id.
pub fn Bank.accept(self, submitted: Reply) -> Text {
  id = submitted.text_at("id")
  expect @val.post("/papers/{id}/validate", "").text_at("status") == "validated"
  expect @abe.post("/papers/{id}/approve", "").text_at("status") == "approved"
  id
}

// Has a certificate approved, for the year or from some day to its end, and returns its id.
pub fn Bank.certify(self, fund: Str, owner: Str?, country: Str, from: Text? = none) -> Text {
  body = certificate(owner, country, from else "{@year}-01-01", "{@year}-12-31")
  @accept(@agent(fund).post("/funds/{fund}/certificates", body))
}

// Has a statement of 100 units approved for the year, and returns its id.
pub fn Bank.declare(self, fund: Str, funds: [(Str, Int)], owners: [(Str, Int)] = []) -> Text {
  body = statement(funds, owners, "{@year}-01-01", "{@year}-12-31")
  @accept(@agent(fund).post("/funds/{fund}/statements", body))
}

pub fn Bank.revoke(self, id: Str) {
  revoked = @val.post("/papers/{id}/revoke", `{"reason":"Forged"}`)
  expect revoked.status() == 200 and revoked.text_at("status") == "revoked"
}

// Val records a payment.
pub fn Bank.pay(
  self,
  reference: Str,
  fund: Str = "ALPHA",
  date: Str = "2027-02-15",
  gross: Int = 10_000,
  country: Str = "US",
  currency: Str = "USD",
) {
  body = dividend(reference, fund, date, gross, country, currency)
  expect @val.post("/payments", body).status() == 201
}

// Abe voids a payment, which Val has to have recorded.
pub fn Bank.void(self, reference: Str) {
  expect @abe.post("/payments/{reference}/void", `{"reason":"Paid twice"}`).status() == 200
}

// Returns a payment, once no recheck is pending for it.
pub fn Bank.settled(self, reference: Str) -> Reply {
  expect becomes_true(
    2m,
    () => @val.get("/payments/{reference}").json_at("recheck_pending") == "false",
  )
  @val.get("/payments/{reference}")
}

// ALPHA and BETA have their own certificates for 2027, and there are no other papers.
pub fn certified_bank(other_funds: [Str] = []) -> Bank {
  bank = Bank(["ALPHA", "BETA"] + other_funds, year: 2027)
  _ = bank.certify("ALPHA", none, "LU")
  _ = bank.certify("BETA", none, "IE")
  bank
}

// ALPHA holds 40% for Ann and 60% for BETA, which holds all of that for Bo. The only paper that
// they lack is Bo's certificate.
pub fn open_bank(other_funds: [Str] = []) -> Bank {
  bank = certified_bank(other_funds)
  _ = bank.declare("ALPHA", [("BETA", 60)], [("ANN", 40)])
  _ = bank.certify("ALPHA", "ANN", "DE")
  _ = bank.declare("BETA", [], [("BO", 100)])
  bank
}
