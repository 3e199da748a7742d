// The tests that call every route. Those on one subject are in scenes/.
import server/access_test { Customer }
import server/request_search
import server/scenarios { anonymous }
import server/two_worlds
import ./scenes/helpers/bodies { between, daily_documents, derived, document, own, since, years }
import ./scenes/helpers/requests {
  appeal, deny, enter, grant, lift, log_in, register, revise, revoke, send_invitation, suspend,
  uphold,
}
import ./scenes/helpers/setup { hire, hired, with_server }

with scenarios

test "without a role, nobody can tell that a person is registered or has a claim" {
  set_time_limit(5m)
  two_worlds.run(with_server, worlds => {
    (admin, ann, rex_id) = (log_in("admin"), hired("ann"), hire("rex"))
    ended = log_in("rex")
    expect revoke(admin, rex_id).status() == 204
    outsiders = [log_in("rex"), ended, anonymous()]
    _ = worlds.secretly(owner: ann, outsiders, () => {
      grant(admin, enter(ann, own("disability", register(ann, "vera"))))
    })

    for outsider in outsiders { _ = lift(outsider, 1) }
    worlds.also_get(["/people?reference=vera", "/claims?kind=disability&status=granted"])
  })
}

fn set_up_office(name: Str) -> Customer {
  (sue, ann, bo) = (hired("{name}-sue", "supervisor"), hired("{name}-ann"), hired("{name}-bo"))
  expect revoke(sue, hire("{name}-rex")).status() == 204
  revoked = log_in("{name}-rex")

  // A code works once, so the search needs one that hasn't been used.
  _ = send_invitation(sue, "{name}-uma")

  (vera, lee) = (register(ann, "{name}-vera"), register(ann, "{name}-lee"))
  _ = grant(bo, enter(ann, derived("spouse", lee, vera)))
  veterans = enter(ann, own("five_point", vera))
  _ = grant(bo, veterans, since(2024))
  _ = suspend(bo, veterans, since(2026))
  denied = enter(ann, own("disability", vera))
  _ = deny(bo, denied)
  _ = appeal(ann, denied, daily_documents(2))
  _ = uphold(sue, denied)
  _ = appeal(ann, denied)
  _ = appeal(ann, veterans)
  _ = revise(sue, veterans, "{years(2022, 2022)},{since(2025)}")
  _ = suspend(bo, veterans, since(2026))
  _ = lift(bo, veterans)
  _ = suspend(bo, veterans, since(2027))
  _ = enter(ann, own("disability", vera))
  _ = enter(ann, derived("parent", lee, vera), document(between("2020-01-01", "2030-01-01")))

  Customer {
    people: [sue, ann, bo, revoked],
    refused: [
      (ann, "/staff/*"),
      (ann, "/claims/:id/uphold"),
      (ann, "/claims/:id/revise"),
      (revoked, "/* except /join /login /logout /password /healthz"),
    ],
  }
}

// This finds each route by itself, including any that's added later.
test "each route refuses those who lack its role" {
  set_time_limit(5m)
  access_test.run(with_server, set_up_office, [:shared("/*")])
}

// Each search takes a minute or two, so all of the library's 128 would be too many for the gate.
type SearchSeed = u8 where it < 4

test "no request breaks a rule or gets a 500" (seed: SearchSeed) {
  set_time_limit(10m)
  request_search.run(with_server, seed, set_up_office)
}
