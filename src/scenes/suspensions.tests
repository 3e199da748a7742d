// Suspending a claim by hand, and the dates that this forfeits.
import tasks
import server/scenarios
import ./helpers/answers { details, events, history, is_caused, is_refused, took_and_forfeited }
import ./helpers/bodies { between, derived, onward, own, since, years }
import ./helpers/requests {
  appeal, enter, grant, in_force, lift, log_in, points_on, revise, suspend,
}
import ./helpers/setup { Office, hired, open_office, with_server }

with scenarios

// ## Suspending by hand

test "once all of a veteran's grants are suspended, a spouse can be granted those dates" {
  with_server(() => {
    Office { ann, bo, sam, vera, lee, .. } = open_office()
    (first, second) = (enter(ann, own("five_point", vera)), enter(ann, own("disability", vera)))
    for id in [first, second] { _ = grant(bo, id) }
    (spouse, dates) = (enter(ann, derived("spouse", lee, vera)), onward("2026-06-01"))

    suspended = suspend(sam, first, dates)
    expect suspended.text_at("status") == "suspended"
    expect suspended.text_at("history.2.by_name") == "sam"
    expect suspended.text_at("history.2.reasons") == "can't use it"
    expect suspended.json_at("in_force") == "[{between("2020-01-01", "2026-05-31")}]"
    expect is_refused(grant(bo, spouse, dates), 409, "veteran_holds_preference")

    _ = suspend(sam, second, dates)
    expect grant(bo, spouse, dates).status() == 200
    expect points_on(ann, vera, "2026-05-31") == 10 and points_on(ann, lee, "2026-05-31") == 0
    expect points_on(ann, vera, "2026-06-01") == 0 and points_on(ann, lee, "2026-06-01") == 10
  })
}

test "suspending a veteran's grant doesn't bring back the derived claim that it suspended" {
  with_server(() => {
    Office { ann, bo, vera, lee, .. } = open_office()
    _ = grant(bo, enter(ann, derived("spouse", lee, vera)))
    id = enter(ann, own("five_point", vera))
    _ = grant(bo, id)
    expect suspend(bo, id, since(2020)).status() == 200
    expect points_on(ann, lee, "2027-01-01") == 0
  })
}

test "a suspension needs a date to take or forfeit, and isn't made by whoever entered the claim" {
  with_server(() => {
    Office { ann, bo, vera, .. } = open_office()
    id = enter(ann, own("five_point", vera))
    expect is_refused(suspend(bo, id, since(2020)), 409, "not_in_force")

    _ = grant(bo, id, years(2020, 2020))
    expect is_refused(suspend(bo, id, since(2021)), 409, "not_in_force")
    expect is_refused(suspend(ann, id, since(2020)), 403, "own_entry")

    recorded = suspend(bo, id, onward("2020-12-31")).json_at("history.2.periods")
    expect recorded == "[{between("2020-12-31", "2020-12-31")}]"
  })
}

// ## Forfeiting

test "a divorce forfeits the dates that the veteran holds, and the marriage's come back" {
  with_server(() => {
    office = open_office()
    Office { ann, bo, lee, .. } = copy office
    (spouse, veterans) = office.couple(since(2020))
    suspended = suspend(bo, spouse, since(2024))
    expect suspended.status() == 200 and took_and_forfeited(suspended, 3, "", since(2024))
    expect is_refused(suspend(bo, spouse, since(2024)), 409, "not_in_force")

    office.appeal_and_revise(veterans)
    shown = ann.get("/claims/{spouse}")
    expect events(shown) == "entered granted suspended suspended restored"
    expect history(shown)[..4] == history(suspended)
    expect is_caused(shown, 4, veterans, years(2020, 2023))
    expect shown.text_at("status") == "suspended"
    expect points_on(ann, lee, "2023-12-31") == 10 and points_on(ann, lee, "2024-01-01") == 0
  })
}

test "one suspension takes some dates and forfeits others" {
  with_server(() => {
    office = open_office()
    (spouse, veterans) = office.couple(years(2023, 2025))
    suspended = suspend(office.bo, spouse, since(2024))
    expect took_and_forfeited(suspended, 3, since(2026), years(2024, 2025))
    office.appeal_and_revise(veterans)
    expect in_force(office.ann, spouse) == "[{years(2020, 2023)}]"
  })
}

test "a lift lets the forfeited dates come back at the veteran's next revision" {
  with_server(() => {
    office = open_office()
    Office { ann, bo, lee, .. } = copy office
    (spouse, veterans) = office.couple(years(2023, 2025))
    _ = suspend(bo, spouse, since(2024))
    lifted = lift(bo, spouse)
    expect lifted.status() == 200 and points_on(ann, lee, "2024-06-01") == 0
    expect details(lifted, 4) == "\"periods\":[{since(2026)}],\"reasons\":\"it was a slip\"}"

    office.appeal_and_revise(veterans)
    shown = ann.get("/claims/{spouse}")
    expect shown.text_at("status") == "granted" and shown.json_at("in_force") == "[{since(2020)}]"
  })
}

test "a lift puts no forfeited date in force, even one that the veteran no longer holds" {
  with_server(() => {
    office = open_office()
    Office { ann, bo, .. } = copy office
    (spouse, veterans) = office.couple(since(2020))
    expect suspend(bo, spouse, since(2020)).status() == 200
    office.appeal_and_revise(veterans)
    lifted = lift(bo, spouse)
    expect lifted.json_at("history.4.periods") == "[]" and lifted.json_at("in_force") == "[]"
    expect lifted.text_at("status") == "suspended"

    expect appeal(ann, veterans).status() == 200
      and revise(log_in("admin"), veterans).status() == 200
    expect in_force(ann, spouse) == "[{since(2020)}]"
  })
}

test "a suspension forfeits no date outside its period" {
  is_lifted = each(false, true)
  with_server(() => {
    office = open_office()
    Office { ann, bo, .. } = copy office
    (spouse, veterans) = office.couple(years(2021, 2022))
    suspended = suspend(bo, spouse, since(2025))
    expect suspended.status() == 200 and not suspended.contains("forfeited")
    if is_lifted { expect lift(bo, spouse).status() == 200 }

    office.appeal_and_revise(veterans)
    left = if is_lifted { since(2020) } else { years(2020, 2024) }
    expect in_force(ann, spouse) == "[{left}]"
  })
}

test "forfeited dates are merged and in order, however they were lost" {
  with_server(() => {
    office = open_office()
    (spouse, _) = office.couple(years(2025, 2025))
    for year in [2022, 2021] {
      _ = office.granted(own("five_point", office.vera), years(year, year))
    }

    suspended = suspend(office.bo, spouse, years(2021, 2025))
    forfeited = "{years(2021, 2022)},{years(2025, 2025)}"
    expect took_and_forfeited(suspended, 5, years(2023, 2024), forfeited)
  })
}

test "an eleventh suspension has to forfeit every date that could come back" {
  with_server(() => {
    office = open_office()
    Office { ann, bo, .. } = copy office
    (spouse, veterans) = office.couple(since(2020))
    for year in 2021..=2030 {
      expect suspend(bo, spouse, years(year, year)).status() == 200
    }

    expect is_refused(suspend(bo, spouse, since(2031)), 409, "too_many_suspensions")
    ended = suspend(bo, spouse, since(2020))
    expect took_and_forfeited(ended, 13, "", "{years(2020, 2020)},{since(2031)}")

    office.appeal_and_revise(veterans)
    expect ann.get("/claims/{spouse}").body == ended.body
  })
}

test "a revision gives a forfeited date afresh, to be lost and regained like any other" {
  with_server(() => {
    office = open_office()
    Office { ann, sam, vera, lee, .. } = copy office
    tia = hired("tia", "supervisor")
    (spouse, veterans) = office.couple(since(2020))
    expect took_and_forfeited(suspend(tia, spouse, since(2024)), 3, "", since(2024))
    office.appeal_and_revise(veterans)

    _ = appeal(ann, spouse)
    expect is_refused(revise(tia, spouse, since(2020)), 403, "own_decision")
    expect revise(sam, spouse, since(2020)).status() == 200
    later = office.granted(own("five_point", vera), since(2025))
    expect points_on(ann, lee, "2025-06-01") == 0

    office.appeal_and_revise(later)
    shown = ann.get("/claims/{spouse}")
    expect events(shown).ends_with("revised suspended restored")
    expect is_caused(shown, 8, later, since(2025))
    expect shown.text_at("status") == "granted" and shown.json_at("in_force") == "[{since(2020)}]"
  })
}

test "a divorce that races the veteran's denial either takes its dates or forfeits them" {
  with_server(() => {
    office = open_office()
    Office { ann, bo, sam, .. } = copy office
    (spouse, veterans) = office.couple(since(2020))
    _ = appeal(ann, veterans)
    statuses = simulate(only: [], () => tasks.map_index(2, i => {
      if i == 0 {
        suspend(bo, spouse, since(2024)).status()
      } else {
        revise(sam, veterans).status()
      }
    }))

    expect statuses == [200, 200] and in_force(ann, spouse) == "[{years(2020, 2023)}]"
  })
}
