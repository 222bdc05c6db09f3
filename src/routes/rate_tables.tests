import server/scenarios
import ../scenes { add_analyst, log_in, with_server }

with scenarios

test "only an admin sets rates, and analysts read them" {
  with_server(() => {
    (admin, val) = (log_in("admin"), add_analyst("val"))
    rates = `{"default_percent":26.375,"reduced_percent":{"FR":15,"GB":0}}`
    expect val.put("/rates/DE/2027-01-01", rates).status() == 403
    expect admin.put("/rates/DE/2027-01-01", rates).status() == 200
    expect val.get("/rates").json_at("items.0.reduced_percent") == `{"FR":15.0000,"GB":0.0000}`
  })
}

test "rates that can't be right are refused" {
  with_server(() => {
    admin = log_in("admin")
    for rates in [
      `{"default_percent":100.1,"reduced_percent":{}}`,
      `{"default_percent":30.00001,"reduced_percent":{}}`,
      `{"default_percent":30,"reduced_percent":{"FR":-1}}`,
      `{"default_percent":30,"reduced_percent":{"FR":31}}`,
      `{"default_percent":30,"reduced_percent":{"fr":15}}`,
    ] {
      expect admin.put("/rates/US/2027-01-01", rates).status() == 400
    }

    expect admin.put("/rates/us/2027-01-01", `{"default_percent":30,"reduced_percent":{}}`).status()
      == 404
  })
}
