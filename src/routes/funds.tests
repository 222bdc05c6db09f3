import server/scenarios { anonymous, kill, start }
import ../scenes { log_in, with_server }

test "an admin registers a fund once, and it outlasts a crash" with scenarios {
  with_server(() => {
    (admin, alpha) = (log_in("admin"), `{"code":"ALPHA","name":"Alpha Global"}`)
    expect anonymous().post("/funds", alpha).status() == 401
    expect admin.post("/funds", `{"code":"alpha","name":"Alpha Global"}`).status() == 400
    expect admin.post("/funds", alpha).status() == 201

    kill()
    start([])
    expect admin.post("/funds", alpha).status() == 409
  })
}
