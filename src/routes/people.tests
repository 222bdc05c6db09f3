import server/scenarios { anonymous }
import ../scenes { add_analyst, add_fund, join, log_in, with_server }

with scenarios

test "an invitation works once, and only an admin sends one" {
  with_server(() => {
    code = log_in("admin").post("/analysts", `{"name":"val"}`).text_at("code")
    expect join("guess", "val password").status() == 403
    expect join(code, "val password").status() == 204
    expect join(code, "another password").status() == 403
    expect log_in("val").post("/analysts", `{"name":"val2"}`).status() == 403
    expect log_in("admin").post("/analysts", `{"name":"val"}`).status() == 409
  })
}

test "a lost invitation can be replaced, but not by one to another position" {
  with_server(() => {
    (admin, _) = (log_in("admin"), add_fund("ALPHA"))
    expect admin.post("/funds/BETA/agents", `{"name":"val"}`).status() == 404
    lost = admin.post("/analysts", `{"name":"val"}`).text_at("code")
    expect admin.post("/funds/ALPHA/agents", `{"name":"val"}`).status() == 409
    code = admin.post("/analysts", `{"name":"val"}`).text_at("code")
    expect join(lost, "val password").status() == 403
    expect join(code, "val password").status() == 204
  })
}

test "only the bank sees its people and its funds" {
  with_server(() => {
    (agent, analyst) = (add_fund("ALPHA"), add_analyst("val"))
    expect analyst.get("/people").int_at("items.size") == 2
    expect analyst.get("/funds").json_at("items") == `[{"code":"ALPHA","name":"Fund ALPHA"}]`
    expect agent.get(each("/people", "/funds")).status() == 403
  })
}

test "someone who is dismissed is shut out, even if they hadn't joined yet" {
  with_server(() => {
    (admin, analyst) = (log_in("admin"), add_analyst("val"))
    id = admin.get("/people").text_at("items.0.id")
    expect admin.delete("/people/{id}").status() == 204
    expect analyst.get("/people").status() == 401
    expect admin.get("/people").text_at("items.0.standing") == "dismissed"

    invited = admin.post("/analysts", `{"name":"abe"}`)
    expect admin.delete("/people/{invited.text_at("id")}").status() == 204
    expect join(invited.text_at("code"), "abe password").status() == 403
  })
}

test "a new password ends the old sessions" {
  with_server(() => {
    (first, second) = (add_analyst("val"), log_in("val"))
    changed = second.put("/password", `{"password":"val password","new_password":"a longer one"}`)
    expect changed.status() == 200
    expect first.get("/people").status() == 401
    expect anonymous().post("/login", `{"name":"val","password":"a longer one"}`).status() == 200
  })
}
