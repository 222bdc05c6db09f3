import server/scenarios { Reply }
import ../scenes { Bank, add_analyst, dividend, log_in, with_server }

with scenarios

test "only an admin sets rates, and analysts read them" {
  with_server(() => {
    (admin, val) = (log_in("admin"), add_analyst("val"))
    rates = `{"default_percent":26.375,"reduced_percent":{"FR":15,"GB":0}}`
    expect val.put("/rates/DE/2027-01-01", rates).status() == 403
    expect admin.put("/rates/DE/2027-01-01", rates).status() == 200
    expect val.get("/rates").json_at("items.0.reduced_percent") == `{"FR":15.0000,"GB":0.0000}`
  })
}

test "rates that can't be right are refused" {
  with_server(() => {
    admin = log_in("admin")
    for rates in [
      `{"default_percent":100.1,"reduced_percent":{}}`,
      `{"default_percent":30.00001,"reduced_percent":{}}`,
      `{"default_percent":30,"reduced_percent":{"FR":-1}}`,
      `{"default_percent":30,"reduced_percent":{"FR":31}}`,
      `{"default_percent":30,"reduced_percent":{"fr":15}}`,
    ] {
      expect admin.put("/rates/US/2027-01-01", rates).status() == 400
    }

    expect admin.put("/rates/us/2027-01-01", `{"default_percent":30,"reduced_percent":{}}`).status()
      == 404
  })
}

fn Bank.is_pending(self, path: Str) -> Bool { @val.get(path).json_at("recheck_pending") == "true" }

fn only_item(list: Reply, field: Str) -> Text {
  expect list.int_at("items.size") == 1
  list.json_at("items.0.{field}")
}

test "a table that ends before a payment's date doesn't make it pending, and isn't its cause" {
  with_server(() => {
    bank = Bank(["E", "F"], year: 2026)
    id = bank.certify("E", none, "LU")
    _ = bank.declare("E", [("F", 100)])
    _ = bank.certify("F", none, "IE")
    _ = bank.certify("F", "FAY", "DE")
    _ = bank.declare("F", [], [("FAY", 100)])
    expect bank.val.post("/payments", dividend("P", "E", "2026-01-15")).int_at("tax") == 1_500

    bank.set_default(20, from: "2020-01-01")
    expect not bank.is_pending("/payments/P")
    expect not bank.is_pending("/filings/US/USD/next?through=2026-01-31")

    bank.revoke(id)
    _ = bank.settled("P")
    (made, told) = (bank.val.get("/corrections"), bank.agent("F").get("/funds/F/corrections"))
    expect only_item(made, "tax_change") == "1500" and only_item(told, "tax_change") == "1500"
    expect only_item(made, "causes") == `[{"type":"paper","fund":"E","id":"` + id + `"}]`
    expect only_item(told, "causes") == "[]"
  })
}

test "a table that's replaced bears on its last day, and not on the next table's first" {
  with_server(() => {
    bank = Bank(["E"], year: 2026)
    bank.set_default(20, from: "2020-01-01")
    for (reference, date) in [("R1", "2025-12-31"), ("R2", "2026-01-01")] {
      bank.pay(reference, "E", date)
    }

    bank.set_default(25, from: "2020-01-01")
    expect bank.is_pending("/payments/R1") and not bank.is_pending("/payments/R2")
    expect bank.settled("R1").int_at("tax") == 2_500 and bank.settled("R2").int_at("tax") == 3_000
    made = bank.val.get("/corrections")
    expect only_item(made, "payment") == `"R1"` and only_item(made, "tax_change") == "500"
    expect only_item(made, "causes") == `[{"type":"rates","country":"US","from":"2020-01-01"}]`
  })
}

test "a table that's replaced isn't kept, and each of its versions is the same cause" {
  with_server(() => {
    bank = Bank(["A"], year: 2026)
    bank.pay("P", "A", "2026-01-15")
    for percent in [25, 30, 30] {
      bank.set_default(percent, from: "2026-01-01")
      expect bank.is_pending("/payments/P")
      _ = bank.settled("P")
    }

    made = bank.val.get("/corrections")
    expect made.int_at("items.size") == 2
    for i, change in [-500, 500] {
      expect made.int_at("items.{i}.tax_change") == change
      expect made.json_at("items.{i}.causes")
        == `[{"type":"rates","country":"US","from":"2026-01-01"}]`
    }

    expect only_item(bank.val.get("/rates"), "default_percent") == "30.0000"
  })
}
