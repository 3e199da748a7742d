// Registering people, and reading their points.
import server/scenarios { anonymous }
import ./helpers/answers { is_refused }
import ./helpers/bodies { between, derived, own, since }
import ./helpers/requests { deny, enter, grant, log_in, points_on, send_login, send_person }
import ./helpers/setup { Office, hired, open_office, with_server }

with scenarios

// ## People

test "only someone who has signed in registers a person" {
  with_server(() => {
    body = `{"reference":"a-1","name":"Vera"}`
    expect anonymous().post("/people", body).status() == 401
    expect send_login("admin", "a wrong guess").status() == 401

    added = log_in("admin").post("/people", body)
    expect added.status() == 201 and added.body == `{"id":1,"reference":"A-1","name":"Vera"}`
  })
}

test "a reference can't be registered twice under another spelling" {
  with_server(() => {
    admin = log_in("admin")
    expect admin.post("/people", `{"reference":"A-1","name":"Vera"}`).status() == 201
    expect admin.post("/people", `{"reference":"a-1","name":"V."}`).status() == 409
    expect admin.post("/people", `{"reference":"A-1 ","name":"V."}`).status() == 400
  })
}

test "a retry gets the first reply, and doesn't register a person twice" {
  with_server(() => {
    ann = hired("ann")
    retrying = ann.with_header("idempotency-key", "k")
    (first, second) = (send_person(retrying, "vera"), send_person(retrying, "vera"))
    expect first.status() == 201 and second.status() == 201 and second.body == first.body
    expect is_refused(send_person(ann, "vera"), 409, "reference_taken")
    expect ann.get("/people?reference=vera").json_at("items") == "[{first.body}]"
  })
}

test "a person is found by id or by reference" {
  with_server(() => {
    Office { ann, lee, .. } = open_office()
    expect ann.get("/people").int_at("items.size") == 2
    expect ann.get("/people?reference=Lee").json_at("items") == "[{ann.get("/people/{lee}").body}]"
    expect ann.get("/people/99").status() == 404 and ann.get("/people/99/points").status() == 404
  })
}

// ## Points

test "points are the best that's in force on the date, and never add up" {
  with_server(() => {
    Office { ann, bo, vera, .. } = open_office()
    _ = enter(ann, own("disability", vera))
    _ = deny(bo, enter(ann, own("disability", vera)))
    for _ in 0..2 {
      _ = grant(bo, enter(ann, own("five_point", vera)), since(2021))
    }

    _ = grant(bo, enter(ann, own("disability", vera)), between("2024-02-29", "2024-12-31"))
    for (date, expected) in [
      ("0000-01-01", 0),
      ("2020-12-31", 0),
      ("2021-01-01", 5),
      ("2024-02-28", 5),
      ("2024-02-29", 10),
      ("2024-12-31", 10),
      ("2025-01-01", 5),
      ("9999-12-31", 5),
    ] {
      expect points_on(ann, vera, date) == expected
    }

    expect ann.get("/people/{vera}/points").body == `{"person_id":1,"on":"2027-03-01","points":5}`
    expect ann.get("/people/{vera}/points?on=2027-02-29").status() == 400
  })
}

test "a spouse who is also a veteran keeps their own points when the derived ones are suspended" {
  with_server(() => {
    Office { ann, bo, vera, lee, .. } = open_office()
    _ = grant(bo, enter(ann, own("five_point", lee)))
    _ = grant(bo, enter(ann, derived("spouse", lee, vera)))
    expect points_on(ann, lee, "2027-01-01") == 10 and points_on(ann, vera, "2027-01-01") == 0

    _ = grant(bo, enter(ann, own("disability", vera)), since(2027))
    expect points_on(ann, lee, "2026-12-31") == 10 and points_on(ann, vera, "2026-12-31") == 0
    expect points_on(ann, lee, "2027-01-01") == 5 and points_on(ann, vera, "2027-01-01") == 10
  })
}
