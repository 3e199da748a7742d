// The requests that tests send, as the client `by`. A helper that returns a `Reply` leaves it to
// the test to check that.
import json
import server/scenarios { Reply, TestClient, anonymous, as_user }
import ./bodies { discharge_paper }

// ## Accounts

pub fn password_of(name: Str) -> Text { "the password of {name}" }

pub fn send_login(name: Str, password: Str) -> Reply {
  anonymous().post("/login", json.object().put("name", name).put("password", password).finish())
}

pub fn log_in(name: Str) -> TestClient {
  as_user(name).with_login(send_login(name, password_of(name)))
}

pub fn send_invitation(by: TestClient, name: Str) -> Reply {
  by.post("/staff", json.object().put("name", name).finish())
}

pub fn code_for(by: TestClient, name: Str) -> Text { send_invitation(by, name).text_at("code") }

pub fn send_join(code: Str, password: Str) -> Reply {
  anonymous().post("/join", json.object().put("code", code).put("password", password).finish())
}

pub fn join_as(name: Str, code: Str) -> Reply { send_join(code, password_of(name)) }

pub fn appoint(by: TestClient, id: Str, role: Str) -> Reply {
  by.put("/staff/{id}/role", json.object().put("role", role).finish())
}

pub fn revoke(by: TestClient, id: Str) -> Reply { by.delete("/staff/{id}/role") }

pub data Listed {
  id: Text,
  name: Text,
  role: Text,
  has_joined: Bool,
  invited_by: Text? = none,
  appointed_by: Text? = none,
}

pub Listed is json.Json { null_is_none = false }

pub fn staff_list(by: TestClient) -> List<Listed> {
  json.decode<List<Listed>>(by.get("/staff").json_at("items"))
}

pub fn listed(by: TestClient, name: Str) -> Listed {
  staff_list(by).first_where(each => each.name == name) else panic("they aren't listed")
}

pub fn id_of(by: TestClient, name: Str) -> Text { listed(by, name).id }

// ## People

pub fn send_person(by: TestClient, name: Str) -> Reply {
  by.post("/people", json.object().put("reference", name).put("name", name).finish())
}

pub fn register(by: TestClient, name: Str) -> Int { send_person(by, name).int_at("id") }

pub fn points_on(by: TestClient, person: Int, date: Str) -> Int {
  by.get("/people/{person}/points?on={date}").int_at("points")
}

// ## Claims

pub fn send_claim(by: TestClient, fields: Str, documents: Str = discharge_paper) -> Reply {
  by.post("/claims", "\{{fields},\"documents\":[{documents}]}")
}

// Returns the new claim's id.
pub fn enter(by: TestClient, fields: Str, documents: Str = discharge_paper) -> Int {
  send_claim(by, fields, documents).int_at("id")
}

pub fn grant(by: TestClient, id: Int, periods: Str = `{"from":"2020-01-01"}`) -> Reply {
  by.post("/claims/{id}/grant", "\{\"periods\":[{periods}],\"reasons\":\"it qualifies\"}")
}

pub fn deny(by: TestClient, id: Int) -> Reply {
  by.post("/claims/{id}/deny", `{"reasons":"too little service"}`)
}

pub fn suspend(by: TestClient, id: Int, period: Str) -> Reply {
  by.post("/claims/{id}/suspend", "\{\"period\":{period},\"reasons\":\"can't use it\"}")
}

pub fn lift(by: TestClient, id: Int) -> Reply {
  by.post("/claims/{id}/lift", `{"reasons":"it was a slip"}`)
}

pub fn appeal(by: TestClient, id: Int, documents: Str? = none) -> Reply {
  more = documents.map(late => ",\"documents\":[{late}]") else ""
  by.post("/claims/{id}/appeal", "\{\"reasons\":\"it was misread\"{more}}")
}

pub fn uphold(by: TestClient, id: Int) -> Reply {
  by.post("/claims/{id}/uphold", `{"reasons":"it was right"}`)
}

// With no `periods`, it denies the claim.
pub fn revise(by: TestClient, id: Int, periods: Str = "", overrule: Bool? = none) -> Reply {
  more = overrule.map(given => ",\"overrule\":{given}") else ""
  by.post("/claims/{id}/revise", "\{\"periods\":[{periods}],\"reasons\":\"it was wrong\"{more}}")
}

pub fn in_force(by: TestClient, id: Int) -> Text { by.get("/claims/{id}").json_at("in_force") }
