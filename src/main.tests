// These tests run the real server beside an empty database, on a simulated network and clock. The
// clock starts on 2027-03-01.
import json
import server/db { Schema }
import server/scenarios { Reply, TestClient, anonymous, as_user }
import server/test_db

with scenarios

fn with_server(scene: fn()) {
  admin = ["ADMIN_NAME=admin", "ADMIN_PASSWORD={password_of("admin")}"]
  test_db.run(main, database.Migrations.steps, settings: admin, scene)
}

fn password_of(name: Str) -> Text { "the password of {name}" }

fn send_login(name: Str, password: Str) -> Reply {
  anonymous().post("/login", json.object().put("name", name).put("password", password).finish())
}

fn log_in(name: Str) -> TestClient {
  as_user(name).with_login(send_login(name, password_of(name)))
}

test "only someone who has signed in registers a person" {
  with_server(() => {
    body = `{"reference":"a-1","name":"Vera"}`
    expect anonymous().post("/people", body).status() == 401
    expect send_login("admin", "a wrong guess").status() == 401

    added = log_in("admin").post("/people", body)
    expect added.status() == 201 and added.body == `{"id":1,"reference":"A-1","name":"Vera"}`
  })
}

test "a reference can't be registered twice under another spelling" {
  with_server(() => {
    admin = log_in("admin")
    expect admin.post("/people", `{"reference":"A-1","name":"Vera"}`).status() == 201
    expect admin.post("/people", `{"reference":"a-1","name":"V."}`).status() == 409
    expect admin.post("/people", `{"reference":"A-1 ","name":"V."}`).status() == 400
  })
}
