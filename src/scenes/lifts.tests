// Taking back a suspension by hand.
import tasks
import server/scenarios { move_clock }
import ./helpers/answers { details, events, ids_in, is_caused, is_refused }
import ./helpers/bodies { between, derived, onward, own, since, single_days, years }
import ./helpers/requests {
  appeal, deny, enter, grant, in_force, lift, log_in, points_on, register, revise, suspend, uphold,
}
import ./helpers/setup { Office, hired, open_office, with_server }

with scenarios

test "a lift puts the claim back in force, and is recorded" {
  with_server(() => {
    office = open_office()
    Office { ann, bo, vera, .. } = copy office
    id = office.granted(own("five_point", vera), since(2020))
    _ = suspend(bo, id, years(2023, 2023))
    expect points_on(ann, vera, "2023-06-01") == 0

    move_clock(2h)
    lifted = lift(bo, id)
    expect lifted.status() == 200 and lifted.text_at("status") == "granted"
    expect ids_in(ann.get("/claims?status=granted")) == [id]
    expect lifted.json_at("in_force") == "[{since(2020)}]"
      and points_on(ann, vera, "2023-06-01") == 5
    expect events(lifted) == "entered granted suspended lifted"
    expect lifted.text_at("history.3.by_name") == "bo"
    expect lifted.text_at("history.3.at").starts_with("2027-03-01T11:00")
    expect details(lifted, 3) == "\"periods\":[{years(2023, 2023)}],\"reasons\":\"it was a slip\"}"
    expect is_refused(lift(bo, id), 409, "nothing_to_lift")
    expect ann.get("/claims/{id}").body == lifted.body
  })
}

test "only its maker lifts a suspension, and only the dates that it took come back" {
  with_server(() => {
    office = open_office()
    Office { ann, bo, sam, vera, .. } = copy office
    id = office.granted(own("disability", vera), years(2020, 2024))
    _ = suspend(sam, id, years(2021, 2021))
    _ = suspend(bo, id, since(2023))
    for other in [sam, log_in("admin"), ann] {
      expect is_refused(lift(other, id), 403, "not_your_suspension")
    }

    lifted = lift(bo, id)
    expect lifted.status() == 200 and lifted.json_at("history.4.periods") == "[{years(2023, 2024)}]"
    expect lifted.text_at("status") == "suspended" and points_on(ann, vera, "2025-01-01") == 0
    expect lifted.json_at("in_force") == "[{years(2020, 2020)},{years(2022, 2024)}]"
    expect is_refused(lift(sam, id), 409, "nothing_to_lift")
  })
}

test "a claim that's in force on no date is lifted, and can be suspended again" {
  with_server(() => {
    office = open_office()
    Office { ann, bo, vera, lee, .. } = copy office
    id = office.granted(derived("spouse", lee, vera), since(2020))
    expect suspend(bo, id, since(2020)).json_at("in_force") == "[]"
    lifted = lift(bo, id)
    expect lifted.status() == 200 and lifted.text_at("status") == "granted"
    expect points_on(ann, lee, "2021-01-01") == 10
    expect suspend(bo, id, years(2024, 2024)).json_at("in_force")
      == "[{years(2020, 2023)},{since(2025)}]"
  })
}

test "there's nothing to lift unless the last entry is a suspension by hand" {
  with_server(() => {
    office = open_office()
    Office { ann, bo, vera, lee, .. } = copy office
    (pending, denied) = (enter(ann, own("five_point", vera)), enter(ann, own("five_point", vera)))
    _ = deny(bo, denied)
    spouse = office.granted(derived("spouse", lee, vera), since(2020))
    _ = suspend(bo, spouse, years(2021, 2021))

    // This grant suspends the spouse's claim again, in Bo's name.
    appealed = office.granted(own("five_point", vera), since(2020))
    expect is_refused(lift(bo, appealed), 409, "nothing_to_lift")
    _ = suspend(bo, appealed, years(2021, 2021))
    expect bo.post("/claims/{appealed}/lift", `{"reasons":" "}`).status() == 400
    _ = appeal(ann, appealed)
    for id in [pending, denied, spouse, appealed] {
      for by in [bo, ann] { expect is_refused(lift(by, id), 409, "nothing_to_lift") }
    }

    expect lift(bo, 99).status() == 404
  })
}

test "a lift leaves an appeal open, and its maker barred from ruling" {
  with_server(() => {
    office = open_office()
    Office { ann, sam, vera, .. } = copy office
    id = office.granted(own("five_point", vera), since(2020))
    _ = appeal(ann, id)
    _ = suspend(sam, id, years(2022, 2022))
    lifted = lift(sam, id)
    expect lifted.text_at("status") == "appealed"
      and lifted.json_at("in_force") == "[{since(2020)}]"
    expect is_refused(uphold(sam, id), 403, "own_decision")
    expect uphold(hired("tia", "supervisor"), id).text_at("status") == "granted"
  })
}

test "a claim takes two lifts, and can still be appealed" {
  with_server(() => {
    office = open_office()
    Office { ann, bo, sam, vera, .. } = copy office
    id = office.granted(own("five_point", vera), since(2020))
    for _ in 0..2 {
      expect suspend(bo, id, years(2021, 2021)).status() == 200 and lift(bo, id).status() == 200
    }

    expect is_refused(lift(bo, id), 409, "nothing_to_lift")
    expect suspend(bo, id, years(2021, 2021)).status() == 200
    expect is_refused(lift(sam, id), 403, "not_your_suspension")
    expect is_refused(lift(bo, id), 409, "too_many_lifts")
    expect ann.get("/claims/{id}").text_at("status") == "suspended"

    // A revision doesn't start the count again, and another claim in the file has its own.
    office.appeal_and_revise(id, since(2020))
    other = office.granted(own("disability", vera), since(2020))
    for each in [other, id] { _ = suspend(bo, each, since(2024)) }
    expect is_refused(lift(bo, id), 409, "too_many_lifts") and lift(bo, other).status() == 200
  })
}

test "a lifted suspension counts toward the limit, and a lift joins all the periods that touch" {
  with_server(() => {
    office = open_office()
    Office { bo, vera, .. } = copy office
    id = office.granted(own("five_point", vera), "{years(2020, 2021)},{since(2022)}")
    for period in single_days(10) { _ = suspend(bo, id, period) }
    left = "[{onward("2020-01-10")}]"
    expect lift(bo, id).json_at("in_force") == left
    expect is_refused(suspend(bo, id, since(2024)), 409, "too_many_suspensions")
    expect suspend(bo, id, since(2020)).json_at("in_force") == "[]"
    expect lift(bo, id).json_at("in_force") == left
  })
}

test "a veteran's lift suspends the derived claims that have had its dates since" {
  with_server(() => {
    office = open_office()
    Office { ann, bo, sam, vera, lee, .. } = copy office
    id = office.granted(own("five_point", vera), years(2020, 2024))
    _ = suspend(bo, id, since(2023))
    spouse = enter(bo, derived("spouse", lee, vera))
    expect grant(ann, spouse, since(2024)).status() == 200
    earlier = office.granted(derived("parent", register(ann, "pat"), vera), years(2015, 2019))

    lifted = lift(bo, id)
    expect lifted.status() == 200 and lifted.json_at("in_force") == "[{years(2020, 2024)}]"
    expect points_on(ann, vera, "2024-06-01") == 5 and points_on(ann, lee, "2024-06-01") == 0
    shown = ann.get("/claims/{spouse}")
    expect events(shown) == "entered granted suspended"
      and is_caused(shown, 2, id, years(2024, 2024))
    expect shown.text_at("history.2.by_name") == "bo" and shown.text_at("status") == "suspended"
    expect events(ann.get("/claims/{earlier}")) == "entered granted"

    // They're lost to the veteran like any others, so only a revision gives them back.
    expect is_refused(lift(bo, spouse), 409, "nothing_to_lift")
    _ = appeal(ann, id)
    _ = revise(sam, id)
    expect in_force(ann, spouse) == "[{since(2024)}]"
  })
}

test "a derived claim isn't lifted while its veteran holds any of the dates" {
  with_server(() => {
    office = open_office()
    Office { ann, bo, vera, lee, .. } = copy office
    spouse = office.granted(derived("spouse", lee, vera), since(2020))
    suspended = suspend(bo, spouse, years(2023, 2024))
    id = office.granted(own("five_point", vera), between("2024-12-31", "2024-12-31"))
    expect is_refused(lift(ann, spouse), 403, "not_your_suspension")
    expect is_refused(lift(bo, spouse), 409, "veteran_holds_preference")
    expect ann.get("/claims/{spouse}").body == suspended.body

    office.appeal_and_revise(id, years(2015, 2019))
    expect lift(bo, spouse).json_at("in_force") == "[{since(2020)}]"
  })
}

test "when a veteran and a spouse are lifted at once, only the veteran holds preference" {
  with_server(() => {
    office = open_office()
    Office { ann, bo, vera, lee, .. } = copy office
    ids = [derived("spouse", lee, vera), own("five_point", vera)].map(fields => {
      id = office.granted(fields, since(2020))
      _ = suspend(bo, id, since(2020))
      id
    })

    // The veteran's is sent twice.
    replies = simulate(only: [], () => tasks.map_index(3, i => lift(bo, ids[min(i, 1)])))
    expect replies[0].status() == 200 or is_refused(replies[0], 409, "veteran_holds_preference")
    expect replies[1..].count(reply => reply.status() == 200) == 1
    expect replies[1..].any(reply => is_refused(reply, 409, "nothing_to_lift"))
    expect in_force(ann, ids[0]) == "[]" and in_force(ann, ids[1]) == "[{since(2020)}]"
  })
}
