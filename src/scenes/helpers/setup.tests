// How a test starts. It runs the real server beside an empty database, on a simulated network and
// clock. The clock starts on 2027-03-01.
import server/db { Schema }
import server/scenarios { TestClient }
import server/test_db
import /src/database
import /src/main
import ./bodies { derived, own, since }
import ./requests {
  appeal, appoint, deny, enter, grant, join_as, log_in, password_of, register, revise,
  send_invitation,
}

pub fn admin_settings(name: Str) -> List<Text> {
  ["ADMIN_NAME={name}", "ADMIN_PASSWORD={password_of(name)}"]
}

pub fn with_server(scene: fn()) {
  test_db.run(main.main, database.Migrations.steps, settings: admin_settings("admin"), scene)
}

// ## Staff

// Returns the new account's id.
pub fn hire(name: Str, role: Str = "adjudicator") -> Text {
  admin = log_in("admin")
  invited = send_invitation(admin, name)
  expect join_as(name, invited.text_at("code")).status() == 204
  expect appoint(admin, invited.text_at("id"), role).status() == 204
  invited.text_at("id")
}

pub fn hired(name: Str, role: Str = "adjudicator") -> TestClient {
  _ = hire(name, role)
  log_in(name)
}

// The administrator has invited Sam and Tia, and made them supervisors.
pub data Leaders { admin: TestClient, sam: TestClient, tia: TestClient }

pub fn appoint_leaders() -> Leaders {
  Leaders {
    admin: log_in("admin"),
    sam: hired("sam", "supervisor"),
    tia: hired("tia", "supervisor"),
  }
}

// ## An office that works on claims

// Ann and Bo are adjudicators, and Sam is a supervisor. Vera is a veteran, and Lee her spouse.
// Unless a test says otherwise, Ann enters each claim and appeal, Bo decides, suspends and lifts,
// and Sam rules.
pub data Office { ann: TestClient, bo: TestClient, sam: TestClient, vera: Int, lee: Int }

pub fn open_office() -> Office {
  ann = hired("ann")
  (vera, lee) = (register(ann, "vera"), register(ann, "lee"))
  Office { ann, bo: hired("bo"), sam: hired("sam", "supervisor"), vera, lee }
}

// Ann enters four claims in Vera's file. 1 is suspended, 2 granted, 3 denied and 4 pending.
pub fn open_office_with_four_claims() -> Office {
  office = open_office()
  Office { ann, bo, vera, lee, .. } = copy office
  _ = grant(bo, enter(ann, derived("spouse", lee, vera)))
  _ = grant(bo, enter(ann, own("five_point", vera)))
  _ = deny(bo, enter(ann, own("disability", vera)))
  _ = enter(ann, own("disability", vera))
  office
}

// Enters a claim, grants it, and returns its id.
pub fn Office.granted(self, fields: Str, periods: Str) -> Int {
  id = enter(@ann, fields)
  expect grant(@bo, id, periods).status() == 200
  id
}

// Grants Lee's claim from 2020, and then Vera's for these periods. Returns their ids in that order.
pub fn Office.couple(self, veterans_periods: Str) -> (Int, Int) {
  spouse = @granted(derived("spouse", @lee, @vera), since(2020))
  (spouse, @granted(own("five_point", @vera), veterans_periods))
}

pub fn Office.appeal_and_revise(self, id: Int, periods: Str = "") {
  expect appeal(@ann, id).status() == 200
  expect revise(@sam, id, periods).status() == 200
}
