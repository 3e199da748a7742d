// What a spouse or parent gets back when the veteran's claim is revised.
import tasks
import server/scenarios
import ./helpers/answers { events, is_caused, is_refused }
import ./helpers/bodies { derived, own, since, years }
import ./helpers/requests {
  appeal, enter, grant, in_force, log_in, points_on, register, revise, suspend, uphold,
}
import ./helpers/setup { Office, hired, open_office, with_server }

with scenarios

test "a spouse gets dates back when the veteran's claim is revised, and not before" {
  with_server(() => {
    office = open_office()
    Office { ann, bo, sam, vera, lee, .. } = copy office
    spouse = office.granted(derived("spouse", lee, vera), since(2020))
    id = office.granted(own("five_point", vera), since(2018))
    expect suspend(bo, id, since(2018)).status() == 200 and points_on(ann, lee, "2021-01-01") == 0
    _ = appeal(ann, id)
    expect uphold(sam, id).text_at("status") == "suspended"
    expect points_on(ann, lee, "2021-01-01") == 0

    office.appeal_and_revise(id)
    shown = ann.get("/claims/{spouse}")
    expect shown.text_at("status") == "granted" and points_on(ann, lee, "2021-01-01") == 10
    expect events(shown) == "entered granted suspended restored"
    expect shown.text_at("history.3.by_name") == "sam" and is_caused(shown, 3, id, since(2020))
    expect shown.text_at("history.3.at") == ann.get("/claims/{id}").text_at("history.6.at")
    expect shown.text_at("history.3.reasons").starts_with("The veteran's claim was revised")
  })
}

test "a revision that moves the veteran's dates suspends the new ones, and then restores the old" {
  with_server(() => {
    office = open_office()
    Office { ann, vera, lee, .. } = copy office
    spouse = office.granted(derived("spouse", lee, vera), since(2020))
    id = office.granted(own("five_point", vera), years(2021, 2022))
    office.appeal_and_revise(id, years(2022, 2023))
    shown = ann.get("/claims/{spouse}")
    expect events(shown) == "entered granted suspended suspended restored"
    expect is_caused(shown, 3, id, years(2023, 2023)) and is_caused(shown, 4, id, years(2021, 2021))
    expect shown.text_at("status") == "suspended"
    expect shown.json_at("in_force") == "[{years(2020, 2021)},{since(2024)}]"

    // What the grant and the revision took comes back as one period.
    _ = appeal(ann, id)
    _ = revise(log_in("admin"), id)
    expect is_caused(ann.get("/claims/{spouse}"), 5, id, years(2022, 2023))
  })
}

test "dates come back only once none of the veteran's claims holds them" {
  with_server(() => {
    office = open_office()
    Office { ann, vera, lee, .. } = copy office
    spouse = office.granted(derived("spouse", lee, vera), since(2020))
    five_point = office.granted(own("five_point", vera), since(2021))
    disability = office.granted(own("disability", vera), since(2023))
    office.appeal_and_revise(five_point)
    partly = ann.get("/claims/{spouse}")
    expect is_caused(partly, 3, five_point, years(2021, 2022))
    expect partly.text_at("status") == "suspended"

    office.appeal_and_revise(disability)
    shown = ann.get("/claims/{spouse}")
    expect events(shown) == "entered granted suspended restored restored"
    expect is_caused(shown, 4, disability, since(2023)) and shown.text_at("status") == "granted"
    expect shown.json_at("in_force") == "[{since(2020)}]"
  })
}

test "dates that a suspension by hand forfeited don't come back, but those lost after one do" {
  with_server(() => {
    office = open_office()
    Office { ann, bo, vera, lee, .. } = copy office
    spouse = office.granted(derived("spouse", lee, vera), since(2020))
    parent = office.granted(derived("parent", register(ann, "pat"), vera), since(2020))
    _ = suspend(bo, parent, years(2020, 2020))
    id = office.granted(own("five_point", vera), years(2022, 2023))
    before = suspend(bo, spouse, since(2021))
    office.appeal_and_revise(id)

    shown = ann.get("/claims/{parent}")
    expect is_caused(shown, 4, id, years(2022, 2023)) and shown.text_at("status") == "suspended"
    expect shown.json_at("in_force") == "[{since(2021)}]"
    expect ann.get("/claims/{spouse}").body == before.body
    expect in_force(ann, spouse) == "[{years(2020, 2020)}]"
  })
}

test "dates that were lost before a derived claim's own revision don't come back" {
  with_server(() => {
    office = open_office()
    Office { ann, sam, vera, lee, .. } = copy office
    tia = hired("tia", "supervisor")
    spouse = office.granted(derived("spouse", lee, vera), since(2022))
    _ = suspend(tia, spouse, since(2024))
    expect appeal(ann, spouse).status() == 200 and points_on(ann, lee, "2023-06-01") == 10
    id = office.granted(own("five_point", vera), years(2023, 2023))
    expect points_on(ann, lee, "2023-06-01") == 0
    expect ann.get("/claims/{spouse}").text_at("status") == "appealed"

    expect is_refused(revise(tia, spouse, since(2022)), 403, "own_decision")
    expect is_refused(revise(sam, spouse, since(2014)), 409, "not_documented")
    expect is_refused(revise(sam, spouse, since(2022)), 409, "veteran_holds_preference")
    revised = revise(sam, spouse, "{years(2022, 2022)},{since(2024)}")
    expect revised.status() == 200 and revised.text_at("status") == "granted"

    office.appeal_and_revise(id)
    expect ann.get("/claims/{spouse}").body == revised.body
    expect points_on(ann, lee, "2023-06-01") == 0
  })
}

test "a revision's effects fall on any derived claim, and bar nobody from ruling on it" {
  with_server(() => {
    office = open_office()
    Office { ann, bo, sam, vera, lee, .. } = copy office
    entered_by_sam = enter(sam, derived("parent", lee, vera))
    _ = grant(bo, entered_by_sam)
    appealed = office.granted(derived("spouse", lee, vera), since(2020))
    _ = appeal(ann, appealed)
    office.appeal_and_revise(
      office.granted(own("five_point", vera), years(2021, 2021)),
      since(2024),
    )

    expect events(ann.get("/claims/{entered_by_sam}"))
      == "entered granted suspended suspended restored"
    shown = ann.get("/claims/{appealed}")
    expect shown.text_at("status") == "appealed"
      and shown.json_at("in_force") == "[{years(2020, 2023)}]"
    upheld = uphold(sam, appealed)
    expect upheld.text_at("status") == "suspended"
      and ann.get("/claims/{appealed}").body == upheld.body
  })
}

test "when a restoration races another grant of the veteran's, only the veteran holds preference" {
  with_server(() => {
    office = open_office()
    Office { ann, bo, sam, vera, lee, .. } = copy office
    spouse = office.granted(derived("spouse", lee, vera), since(2020))
    (mistaken, new) =
      (office.granted(own("five_point", vera), since(2020)), enter(ann, own("disability", vera)))
    _ = appeal(ann, mistaken)
    statuses = simulate(only: [], () => tasks.map_index(2, i => {
      if i == 0 { revise(sam, mistaken).status() } else { grant(bo, new, since(2024)).status() }
    }))

    expect statuses == [200, 200] and in_force(ann, spouse) == "[{years(2020, 2023)}]"
  })
}
