// These tests run the real server beside an empty database, on a simulated network and clock. The
// clock starts on 2027-03-01.
import json
import server/db { Schema }
import server/scenarios { Reply, TestClient, anonymous, as_user, move_clock }
import server/test_db

with scenarios

fn with_server(scene: fn()) {
  admin = ["ADMIN_NAME=admin", "ADMIN_PASSWORD={password_of("admin")}"]
  test_db.run(main, database.Migrations.steps, settings: admin, scene)
}

fn password_of(name: Str) -> Text { "the password of {name}" }

fn send_login(name: Str, password: Str) -> Reply {
  anonymous().post("/login", json.object().put("name", name).put("password", password).finish())
}

fn log_in(name: Str) -> TestClient {
  as_user(name).with_login(send_login(name, password_of(name)))
}

test "only someone who has signed in registers a person" {
  with_server(() => {
    body = `{"reference":"a-1","name":"Vera"}`
    expect anonymous().post("/people", body).status() == 401
    expect send_login("admin", "a wrong guess").status() == 401

    added = log_in("admin").post("/people", body)
    expect added.status() == 201 and added.body == `{"id":1,"reference":"A-1","name":"Vera"}`
  })
}

test "a reference can't be registered twice under another spelling" {
  with_server(() => {
    admin = log_in("admin")
    expect admin.post("/people", `{"reference":"A-1","name":"Vera"}`).status() == 201
    expect admin.post("/people", `{"reference":"a-1","name":"V."}`).status() == 409
    expect admin.post("/people", `{"reference":"A-1 ","name":"V."}`).status() == 400
  })
}

// ## Staff

fn send_invitation(by: TestClient, name: Str) -> Reply {
  by.post("/staff", json.object().put("name", name).finish())
}

fn send_join(code: Str, password: Str) -> Reply {
  anonymous().post("/join", json.object().put("code", code).put("password", password).finish())
}

fn appoint(by: TestClient, id: Str, role: Str) -> Reply {
  by.put("/staff/{id}/role", json.object().put("role", role).finish())
}

// Returns the new account's id.
fn hire(name: Str, role: Str = "adjudicator") -> Text {
  admin = log_in("admin")
  invited = send_invitation(admin, name)
  expect send_join(invited.text_at("code"), password_of(name)).status() == 204
  expect appoint(admin, invited.text_at("id"), role).status() == 204
  invited.text_at("id")
}

fn hired(name: Str, role: Str = "adjudicator") -> TestClient {
  _ = hire(name, role)
  log_in(name)
}

fn send_person(by: TestClient, name: Str) -> Reply {
  by.post("/people", json.object().put("reference", name).put("name", name).finish())
}

test "an invitation works once, and gives no role" {
  with_server(() => {
    sue = hired("sue", "supervisor")
    invited = send_invitation(sue, "ann")
    expect send_join("a guess", password_of("ann")).status() == 403
    expect send_join(invited.text_at("code"), password_of("ann")).status() == 204
    expect send_join(invited.text_at("code"), "some other password").status() == 403
    expect send_invitation(sue, "ann").status() == 409

    ann = log_in("ann")
    expect send_person(ann, "vera").status() == 403
    expect appoint(sue, invited.text_at("id"), "adjudicator").status() == 204
    expect send_person(ann, "vera").status() == 201

    listed = sue.get("/staff")
    expect listed.int_at("items.size") == 3
    expect listed.contains(`"name":"ann","role":"adjudicator","has_joined":true`)
  })
}

test "revoking a role ends all of that adjudicator's sessions, and nobody else's" {
  with_server(() => {
    (sue, bo, id) = (hired("sue", "supervisor"), hired("bo"), hire("ann"))
    sessions = [log_in("ann"), log_in("ann")]
    expect sue.delete("/staff/{id}/role").status() == 204
    expect sessions.all(ann => send_person(ann, "vera").status() == 401)
    expect send_person(log_in("ann"), "vera").status() == 403
    expect send_person(bo, "vera").status() == 201

    // Giving the role back doesn't bring the sessions back.
    expect appoint(sue, id, "adjudicator").status() == 204
    expect sessions.all(ann => send_person(ann, "sam").status() == 401)
  })
}

test "only someone of a higher role revokes a supervisor" {
  with_server(() => {
    (ann, sid, id) = (hired("ann"), hired("sid", "supervisor"), hire("sue", "supervisor"))
    expect ann.delete("/staff/{id}/role").status() == 403
    expect sid.delete("/staff/{id}/role").status() == 403
    expect appoint(sid, id, "adjudicator").status() == 403

    admin = log_in("admin")
    expect appoint(admin, id, "administrator").status() == 400
    expect appoint(admin, id, "unappointed").status() == 400
    expect admin.delete("/staff/nobody/role").status() == 404
    expect admin.delete("/staff/{id}/role").status() == 204
  })
}

test "a session ends at logout, at a new password, and after twelve hours" {
  with_server(() => {
    (first, second, third) = (hired("ann"), log_in("ann"), log_in("ann"))
    expect first.post("/logout", "").status() == 204
    expect send_person(first, "vera").status() == 401

    change = `{"old_password":"the password of ann","password":"a better password"}`
    fourth = as_user("ann").with_login(second.post("/password", change))
    expect send_person(third, "vera").status() == 401
    expect send_person(fourth, "vera").status() == 201

    move_clock(12h + 1m)
    expect send_person(fourth, "sam").status() == 401
  })
}

// ## Entering claims

fn register(by: TestClient, name: Str) -> Int { send_person(by, name).int_at("id") }

// One document, which covers 2020 onward.
const documents: Str = `[{"title":"DD-214","location":"box 7","covers":{"from":"2020-01-01"}}]`

fn send_claim(by: TestClient, fields: Str) -> Reply {
  by.post("/claims", "\{{fields},\"documents\":{documents}}")
}

fn own(kind: Str, veteran: Int) -> Text { "\"kind\":\"{kind}\",\"claimant_id\":{veteran}" }

fn derived(relationship: Str, claimant: Int, veteran: Int) -> Text {
  "{own("derived", claimant)},\"veteran_id\":{veteran},\"relationship\":\"{relationship}\""
}

test "a claim is entered with its documents, and says who entered it" {
  with_server(() => {
    ann = hired("ann")
    (vera, sam) = (register(ann, "vera"), register(ann, "sam"))
    entered = send_claim(ann, derived("spouse", sam, vera))
    expect entered.status() == 201 and entered.text_at("status") == "pending"
    expect entered.int_at("claimant_id") == sam and entered.int_at("veteran_id") == vera
    expect entered.text_at("relationship") == "spouse" and entered.json_at("documents") == documents
    expect entered.text_at("history.0.by_name") == "ann"
    expect entered.text_at("history.0.at").starts_with("2027-03-01T09:00")

    expect ann.get("/claims/{entered.int_at("id")}").body == entered.body
    expect ann.get("/claims/99").status() == 404
    expect send_claim(ann, own("five_point", vera)).int_at("veteran_id") == vera
  })
}

test "a claim that makes no sense is refused" {
  with_server(() => {
    ann = hired("ann")
    (vera, sam) = (register(ann, "vera"), register(ann, "sam"))
    for fields in [
      own("five_point", 99),
      own("derived", sam),
      derived("spouse", sam, 99),
      derived("spouse", vera, vera),
      derived("cousin", sam, vera),
      derived("spouse", sam, vera).replace("derived", "disability"),
    ] {
      expect send_claim(ann, fields).status() == 400
    }

    expect ann.post("/claims", `{"kind":"disability","claimant_id":1,"documents":[]}`).status()
      == 400
    expect test_db.rows("select id from claim").is_empty()
  })
}

test "a retry doesn't enter a claim twice, even if a reply is lost" {
  with_server(() => {
    ann = hired("ann")
    fields = own("five_point", register(ann, "vera"))
    retrying = ann.with_header("idempotency-key", "k")
    _ = simulate(only: [:lost_reply], () => send_claim(retrying, fields))
    expect send_claim(retrying, fields).status() == 201
    expect test_db.rows("select id from claim").size == 1
  })
}
