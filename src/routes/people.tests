import json { Json }
import tasks
import server/members
import server/saved_state
import server/saved_state_disk
import server/scenarios { Reply, TestClient, anonymous, checkpoint, start }
import ../main as server
import ../scenes { add_analyst, add_fund, join, log_in, with_server }

with scenarios

test "an invitation works once, and only an admin sends one" {
  with_server(() => {
    code = log_in("admin").post("/analysts", `{"name":"val"}`).text_at("code")
    expect join("guess", "val password").status() == 403
    expect join(code, "val password").status() == 204
    expect join(code, "another password").status() == 403
    expect log_in("val").post("/analysts", `{"name":"val2"}`).status() == 403
    expect log_in("admin").post("/analysts", `{"name":"val"}`).status() == 409
  })
}

test "a lost invitation can be replaced, but not by one to another position" {
  with_server(() => {
    (admin, _) = (log_in("admin"), add_fund("ALPHA"))
    expect admin.post("/funds/BETA/agents", `{"name":"val"}`).status() == 404
    lost = admin.post("/analysts", `{"name":"val"}`).text_at("code")
    expect admin.post("/funds/ALPHA/agents", `{"name":"val"}`).status() == 409
    code = admin.post("/analysts", `{"name":"val"}`).text_at("code")
    expect join(lost, "val password").status() == 403
    expect join(code, "val password").status() == 204
  })
}

test "only the bank sees its people and its funds" {
  with_server(() => {
    (agent, analyst) = (add_fund("ALPHA"), add_analyst("val"))
    expect analyst.get("/people").int_at("items.size") == 3
    expect analyst.get("/funds").json_at("items") == `[{"code":"ALPHA","name":"Fund ALPHA"}]`
    expect agent.get(each("/people", "/funds")).status() == 403
  })
}

test "someone who is dismissed is shut out, even if they hadn't joined yet" {
  with_server(() => {
    (admin, analyst) = (log_in("admin"), add_analyst("val"))
    id = admin.get("/people").text_at("items.1.id")
    expect admin.delete("/people/{id}").status() == 204
    expect analyst.get("/people").status() == 401
    expect admin.get("/people").text_at("items.1.standing") == "dismissed"

    invited = admin.post("/analysts", `{"name":"abe"}`)
    expect admin.delete("/people/{invited.text_at("id")}").status() == 204
    expect join(invited.text_at("code"), "abe password").status() == 403
  })
}

test "a new password ends the old sessions" {
  with_server(() => {
    (first, second) = (add_analyst("val"), log_in("val"))
    changed = second.put("/password", `{"password":"val password","new_password":"a longer one"}`)
    expect changed.status() == 200
    expect first.get("/people").status() == 401
    expect anonymous().post("/login", `{"name":"val","password":"a longer one"}`).status() == 200
  })
}

fn as_admin(name: Str) -> List<Text> { ["ADMIN_NAME={name}", "ADMIN_PASSWORD={name} password"] }

fn try_login(name: Str) -> Reply {
  anonymous()
    .post("/login", json.object().put("name", name).put("password", "{name} password").finish())
}

data Listed is Json { id: Text, name: Text, position: Text, standing: Text }

fn people(reader: TestClient) -> List<Listed> {
  json.decode<List<Listed>>(reader.get("/people").json_at("items"))
}

fn roll(reader: TestClient) -> List<Text> {
  people(reader).map(person => "{person.name} {person.position} {person.standing}")
}

fn send_away(by: TestClient, name: Str) -> Int {
  person = people(by).first_where(listed => listed.name == name) else panic("everyone is listed")
  by.delete("/people/{person.id}").status()
}

test "a newer admin dismisses an older one, whose work stays" {
  with_server(() => {
    (first, val) = (log_in("admin"), add_analyst("val"))
    rates = `{"default_percent":30,"reduced_percent":{"DE":15}}`
    expect first.put("/rates/US/2026-01-01", rates).status() == 200
    (tables, code) =
      (val.get("/rates").body, first.post("/analysts", `{"name":"abe"}`).text_at("code"))

    start(as_admin("nia"))
    nia = log_in("nia")
    listed: List<Text> = [
      "admin admin active",
      "val analyst active",
      "abe analyst invited",
      "nia admin active",
    ]
    expect roll(val) == listed
    for (client, name) in [
      (first, "nia"),
      (first, "admin"),
      (nia, "nia"),
      (val, "admin"),
      (val, "nia"),
    ] {
      expect send_away(client, name) == 403
    }

    expect roll(val) == listed and send_away(nia, "admin") == 204
    expect join(code, "abe password").status() == 204
    abe = log_in("abe")
    expect send_away(nia, "abe") == 204

    for _ in 0..2 {
      expect roll(val)[0] == "admin admin dismissed"
      refused = first.put("/rates/US/2026-01-01", `{"default_percent":0,"reduced_percent":{}}`)
      expect refused.status() == 401 and refused.body == abe.get("/rates").body
      expect try_login("admin").status() == 403 and try_login("admin").body == try_login("abe").body
      expect nia.get("/rates").body == tables and val.get("/rates").body == tables
      start(as_admin("admin"))
    }

    expect nia.post("/funds", `{"code":"A","name":"A"}`).status() == 201
    expect nia.delete("/people/nobody").status() == 404
  })
}

test "a newer admin signs in as the first does, and can't take an older one's account" {
  with_server(() => {
    start(as_admin("nia"))
    expect try_login("nia").int_at("role") == 1
    nia = log_in("nia")
    expect nia.post("/analysts", `{"name":"admin"}`).status() == 409
    changed = nia.put("/password", `{"password":"nia password","new_password":"a longer one"}`)
    expect changed.int_at("role") == 1
  })
}

test "a dismissed admin can be dismissed again, and their name stays taken, even in capitals" {
  with_server(() => {
    start(["ADMIN_NAME=new", "ADMIN_PASSWORD=a longer one"])  // "new password" is too weak.
    login = anonymous().post("/login", `{"name":"new","password":"a longer one"}`)
    newer = scenarios.as_user("new").with_login(login)
    for _ in 0..2 { expect send_away(newer, "admin") == 204 }
    expect newer.post("/analysts", `{"name":"admin"}`).status() == 409

    start(as_admin("ADMIN"))
    expect roll(newer) == ["admin admin dismissed", "new admin active"]
  })
}

test "the list of people comes in pages, with the admins among them" {
  with_server(() => {
    val = add_analyst("val")
    start(as_admin("nia"))
    first = val.get("/people?limit=2")
    rest = val.get("/people?limit=2&from={first.text_at("next")}")
    expect first.int_at("items.size") == 2 and first.text_at("items.1.name") == "val"
    expect rest.int_at("items.size") == 1 and rest.text_at("items.0.name") == "nia"
    expect not rest.contains(`"next"`)
    expect val.get("/people?limit=2&from=mangled").body == first.body
  })
}

// Earlier versions gave every admin the role 1.
fn main() -> u8 {
  with saved_state.Store = saved_state_disk.open(database) {
    members.add_admin_from_env("ONE", "ONE_PASSWORD", database, 1)
    members.add_admin_from_env("TWO", "TWO_PASSWORD", database, 1)
  }

  server.main()
}

const early_admins: [Str] = [
  "ONE=one",
  "ONE_PASSWORD=one password",
  "TWO=two",
  "TWO_PASSWORD=two password",
]

test "admins from an earlier version count as added together" {
  scenarios.run(main, settings: early_admins, () => {
    start(as_admin("three"))
    (one, two, three) = (log_in("one"), log_in("two"), log_in("three"))
    expect roll(one) == ["one admin active", "two admin active", "three admin active"]
    expect [
      send_away(one, "two"),
      send_away(two, "one"),
      send_away(one, "three"),
      send_away(two, "three"),
    ] == [403, 403, 403, 403]
    expect send_away(three, "one") == 204 and send_away(three, "two") == 204
  })
}

// A start names one of four admins, who may have been added before. The analyst is never dismissed.
type Admin = admin | bea | cai | dev
type Action = start_as(Admin) | dismiss(by: Admin, whom: Admin) | all_dismiss_all
type Actions = List<Action> where it.size <= 8

test "just the admins whom no later one has dismissed can act, and one always can" (
  actions: Actions,
) {
  set_time_limit(120s)
  with_server(() => {
    val = add_analyst("val")
    var added: List<Admin> = [:admin]
    var clients: List<TestClient> = [log_in("admin")]
    var gone = Set<Int>()
    opening: List<Action> = [:start_as(:cai), :start_as(:bea)]
    for action in opening + actions {
      ids = people(val).filter(person => person.position == "admin").map(person => person.id)
      match action {
        :start_as(named) => {
          start(as_admin(named.name))
          if not added.has(named) {
            added.push(named)
            clients.push(log_in(named.name))
          }
        }
        :dismiss(by, whom) => if added.find(by) is some(from) and added.find(whom) is some(to) {
          status = clients[from].delete("/people/{ids[to]}").status()
          expect status == if gone.has(from) { 401 } else if to < from { 204 } else { 403 }
          if status == 204 { _ = gone.add(to) }
        }
        :all_dismiss_all => {
          count = added.size
          _ = tasks.map_index(
            count * count,
            i => clients[i / count].delete("/people/{ids[i % count]}"),
          )
          for at in 0..count - 1 { _ = gone.add(at) }
        }
      }

      admins = people(val).filter(person => person.position == "admin")
      expect admins.map(person => person.name) == added.map(named => copy named.name)
      expect admins.any(person => person.standing == "active")
      for at, client in clients {
        expect admins[at].standing == if gone.has(at) { "dismissed" } else { "active" }
        status =
          client.put("/rates/US/2026-01-01", `{"default_percent":0,"reduced_percent":{}}`).status()
        expect status == if gone.has(at) { 401 } else { 200 }
      }
    }
  })
}

test "a restart warns that the admin can't be added only if that name isn't a working admin's" {
  with_server(() => {
    start(as_admin("nia"))
    since = checkpoint()
    for name in ["admin", "nia"] { start(as_admin(name)) }
    expect not since.was_logged("WARNING")

    expect send_away(log_in("nia"), "admin") == 204
    start(as_admin("admin"))
    expect since.was_logged("WARNING: no working admin")
  })
}
