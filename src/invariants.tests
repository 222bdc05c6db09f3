// These tests break each rule on purpose. The routes never do, so nothing else
// would notice if a rule were weakened.
import ./samples { certificate, day, signed, statement, submitted, validated }
import ./rates { Rates }
import ./state { Fund }
import ./paper { Circle, Decision }

fn bank() -> State {
  var state = State {}
  state.funds.put("ALPHA", Fund { name: "Alpha" })
  state.positions.put("ann", :agent("ALPHA"))
  state.papers.put("new", submitted("ALPHA", certificate("ANN", "DE")))
  state.papers.put("validated", validated("ALPHA", certificate("ANN", "DE")))
  state.papers.put("circular", validated("ALPHA", statement([("ALPHA", 1)])))
  state.papers.put("returned", submitted("ALPHA", statement([("ALPHA", 1)])))
  _ = state.papers.update("returned", paper => paper.return_as_circular(Circle {
    holder: "ALPHA",
    on: day(0),
  }))

  state.rates.put(("US", day(0)), Rates { default: 30, reduced: Map() })
  for analyst in ["val", "abe"] { state.positions.put(analyst, :analyst) }
  state
}

// Returns whether the rules let this user make this edit to `bank()`.
fn is_allowed(user_id: Str, make_edit: fn(edit State)) -> Bool {
  before = bank()
  role = if user_id == "admin" { admin_role } else { 0 }
  var after = copy before, tx = saved_state.fake_tx(user_id, Moment.epoch(), role)
  make_edit(edit after)
  saved_state.run_rules(before, after, edit tx)
  tx.broken_rule is none
}

test "an admin registers a fund, and it stays" {
  expect is_allowed("admin", state => state.funds.put("BETA", Fund { name: "Beta" }))
  expect not is_allowed("ann", state => state.funds.put("BETA", Fund { name: "Beta" }))
  expect not is_allowed("admin", state => state.funds.remove("ALPHA"))
}

test "an admin gives someone else a position, and it stays" {
  expect is_allowed("admin", state => state.positions.put("bo", :analyst))
  expect not is_allowed("ann", state => state.positions.put("bo", :analyst))
  expect not is_allowed("admin", state => state.positions.put("admin", :analyst))
  expect not is_allowed("admin", state => state.positions.put("ann", :analyst))
}

test "only a fund's agent submits its papers" {
  content = certificate(none, "LU")
  expect is_allowed("ann", state => state.papers.put("2", submitted("ALPHA", content)))
  expect not is_allowed("ann", state => state.papers.put("2", submitted("BETA", content)))
  expect not is_allowed("admin", state => state.papers.put("2", submitted("ALPHA", content)))
}

test "what was submitted never changes" {
  other = submitted("ALPHA", certificate("ANN", "FR"))
  expect not is_allowed("ann", state => state.papers.put("new", other))
  expect not is_allowed("ann", state => state.papers.remove("new"))
}

fn sign(edit state: State, id: Str, decision: Decision, name: Str) {
  _ = state.papers.update(id, paper => paper.decide(decision, signed(name)))
}

test "only an analyst signs, in their own name and for good" {
  for (id, decision) in [
    ("new", Decision.validate),
    ("validated", :approve),
    ("new", :send_back("No stamp")),
  ] {
    expect is_allowed("abe", state => sign(edit state, id, decision, "abe"))
    expect not is_allowed("val", state => sign(edit state, id, decision, "abe"))
    expect not is_allowed("ann", state => sign(edit state, id, decision, "ann"))
  }

  unsigned = submitted("ALPHA", certificate("ANN", "DE"))
  expect not is_allowed("val", state => state.papers.put("validated", unsigned))
}

test "a paper that was returned or revoked is final" {
  reopened = submitted("ALPHA", statement([("ALPHA", 1)]))
  expect not is_allowed("val", state => state.papers.put("returned", reopened))
}

test "a circular statement isn't approved" {
  expect not is_allowed("abe", state => sign(edit state, "circular", :approve, "abe"))
}

test "only an admin sets rates, and no table is removed" {
  key = ("US", day(0))
  free = Rates { default: 0, reduced: Map() }
  expect is_allowed("admin", state => state.rates.put(key, free))
  expect not is_allowed("val", state => state.rates.put(key, free))
  expect not is_allowed("admin", state => state.rates.remove(key))
}
