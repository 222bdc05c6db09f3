// Steps that the scenario tests share. A scene runs the real server on a simulated network, disk
// and clock.
import json
import server/scenarios { Reply, TestClient, anonymous, as_user, becomes_true }
import ./main
import ./samples { holdings }

pub const first_admin: [Str] = ["ADMIN_NAME=admin", "ADMIN_PASSWORD=admin password"]

pub fn with_server(scene: fn()) { scenarios.run(main.main, settings: first_admin, scene) }

pub fn log_in(name: Str) -> TestClient {
  login = json.object().put("name", name).put("password", "{name} password").finish()
  as_user(name).with_login(anonymous().post("/login", login))
}

pub fn join(code: Str, password: Str) -> Reply {
  anonymous().post("/join", json.object().put("code", code).put("password", password).finish())
}

fn invite(path: Str, name: Str) -> TestClient {
  invited = log_in("admin").post(path, json.object().put("name", name).finish())
  expect join(invited.text_at("code"), "{name} password").status() == 204
  log_in(name)
}

pub fn add_analyst(name: Str) -> TestClient { invite("/analysts", name) }

pub fn add_agent(fund: Str, name: Str) -> TestClient { invite("/funds/{fund}/agents", name) }

pub fn register(admin: TestClient, code: Str) {
  fund = json.object().put("code", code).put("name", "Fund {code}").finish()
  expect admin.post("/funds", fund).status() == 201
}

// Registers a fund, and returns its agent.
pub fn add_fund(code: Str) -> TestClient {
  register(log_in("admin"), code)
  add_agent(code, "{code.lower_ascii()}-agent")
}

// The body of a certificate, which is for the fund itself if there's no owner.
pub fn certificate(
  owner: Str?,
  country: Str,
  from: Str = "2027-01-01",
  through: Str = "2027-12-31",
) -> Text {
  var body = json.object().put("name", "A name").put("country", country).put("serial", "1")
  if owner is some(code) { body = body.put("owner", code) }
  body.put("from", from).put("through", through).finish()
}

// The body of a statement of 100 units.
pub fn statement(
  funds: [(Str, Int)],
  owners: [(Str, Int)] = [],
  from: Str = "2027-01-01",
  through: Str = "2027-12-31",
) -> Text {
  json.object()
    .put("total_units", 100)
    .put("funds", holdings(funds))
    .put("owners", holdings(owners))
    .put("from", from)
    .put("through", through)
    .finish()
}

// The body of a statement for 2027, whose owners have a unit each.
pub fn crowded_statement(owners: Int) -> Text {
  codes = List.filled_by(owners, i => "N{i}")
  json.object()
    .put("total_units", owners)
    .put("owners", holdings(codes.map(code => (code[..], 1))))
    .put("from", "2027-01-01")
    .put("through", "2027-12-31")
    .finish()
}

// The body of a payment from the US.
pub fn dividend(
  reference: Str,
  fund: Str = "ALPHA",
  date: Str = "2027-02-15",
  gross: Int = 10_000,
) -> Text {
  json.object()
    .put("reference", reference)
    .put("fund", fund)
    .put("date", date)
    .put("country", "US")
    .put("currency", "USD")
    .put("gross", gross)
    .finish()
}

// The analysts are Val and Abe, and `alpha` and `beta` are those funds' agents.
pub data Bank {
  admin: TestClient,
  val: TestClient,
  abe: TestClient,
  alpha: TestClient,
  beta: TestClient,
}

// Validates and approves the paper that was just submitted, and returns its id.
pub fn Bank.accept(self, submitted: Reply) -> Text {
  id = submitted.text_at("id")
  expect @val.post("/papers/{id}/validate", "").text_at("status") == "validated"
  expect @abe.post("/papers/{id}/approve", "").text_at("status") == "approved"
  id
}

// Abe voids a payment, which Val has to have recorded.
pub fn Bank.void(self, reference: Str) {
  expect @abe.post("/payments/{reference}/void", `{"reason":"Paid twice"}`).status() == 200
}

// Returns a payment, once no recheck is pending for it.
pub fn Bank.settled(self, reference: Str) -> Reply {
  expect becomes_true(
    2m,
    () => @val.get("/payments/{reference}").json_at("recheck_pending") == "false",
  )
  @val.get("/payments/{reference}")
}

// Each fund has its own certificate, and there are no other papers.
pub fn new_bank() -> Bank {
  (alpha, beta) = (add_fund("ALPHA"), add_fund("BETA"))
  bank = Bank {
    admin: log_in("admin"),
    val: add_analyst("val"),
    abe: add_analyst("abe"),
    alpha,
    beta,
  }

  rates = `{"default_percent":30,"reduced_percent":{"DE":15,"GB":10}}`
  expect bank.admin.put("/rates/US/2027-01-01", rates).status() == 200

  _ = bank.accept(alpha.post("/funds/ALPHA/certificates", certificate(none, "LU")))
  _ = bank.accept(beta.post("/funds/BETA/certificates", certificate(none, "IE")))
  bank
}

// ALPHA holds 40% for Ann and 60% for BETA, which holds all of that for Bo. The only paper that's
// missing is Bo's certificate.
pub fn open_bank() -> Bank {
  bank = new_bank()
  Bank { alpha, beta, .. } = bank
  _ = bank.accept(alpha.post("/funds/ALPHA/statements", statement([("BETA", 60)], [("ANN", 40)])))
  _ = bank.accept(alpha.post("/funds/ALPHA/certificates", certificate("ANN", "DE")))
  _ = bank.accept(beta.post("/funds/BETA/statements", statement([], [("BO", 100)])))
  bank
}
