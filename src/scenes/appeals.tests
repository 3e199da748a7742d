// Appeals, and the rulings that close them.
import json
import tasks
import server/scenarios { move_clock }
import ./helpers/answers { details, events, ids_in, is_refused, took_and_forfeited }
import ./helpers/bodies { daily_documents, derived, document, own, since, single_days, years }
import ./helpers/requests {
  appeal, deny, enter, grant, in_force, lift, log_in, points_on, revise, suspend, uphold,
}
import ./helpers/setup { Office, hired, open_office, with_server }

with scenarios

// ## Appealing and upholding

test "an appeal and its upholding are recorded, and change no dates" {
  with_server(() => {
    office = open_office()
    Office { ann, bo, sam, vera, .. } = copy office
    id = office.granted(own("five_point", vera), since(2020))
    move_clock(2h)
    appealed = appeal(bo, id, daily_documents(5))
    expect appealed.status() == 200 and appealed.text_at("status") == "appealed"
    expect appealed.text_at("history.2.by_name") == "bo"
    expect appealed.text_at("history.2.at").starts_with("2027-03-01T11:00")
    expect details(appealed, 2)
      == "\"reasons\":\"it was misread\",\"documents\":[{daily_documents(5)}]}"
    expect appealed.int_at("documents.size") == 1 and points_on(ann, vera, "2020-01-01") == 5

    upheld = uphold(sam, id)
    expect upheld.text_at("status") == "granted" and upheld.json_at("in_force") == "[{since(2020)}]"
    expect upheld.text_at("history.3.by_name") == "sam"
    expect details(upheld, 3) == `"reasons":"it was right"}`
    expect is_refused(uphold(sam, id), 409, "no_appeal")

    // It can lose dates while it's appealed, and someone who upheld it may rule again.
    expect details(appeal(ann, id, documents: ""), 4) == `"reasons":"it was misread"}`
    expect is_refused(appeal(ann, id), 409, "appeal_open")
    expect suspend(bo, id, since(2024)).text_at("status") == "appealed"
    expect uphold(sam, id).text_at("status") == "suspended"
    expect is_refused(appeal(ann, id), 409, "too_many_appeals")
    expect events(ann.get("/claims/{id}"))
      == "entered granted appealed upheld appealed suspended upheld"
  })
}

test "a ruling is refused for the role, then an entry, then a decision, then for no appeal" {
  with_server(() => {
    Office { ann, bo, sam, vera, .. } = open_office()
    (tia, uma) = (hired("tia", "supervisor"), hired("uma", "supervisor"))
    id = enter(sam, own("five_point", vera))
    expect uphold(bo, 99).status() == 403
    expect uphold(sam, 99).status() == 404 and appeal(bo, 99).status() == 404
    expect is_refused(uphold(sam, id), 403, "own_entry")
    expect is_refused(uphold(tia, id), 409, "no_appeal")

    _ = grant(tia, id)
    _ = suspend(uma, id, since(2024))
    for judge in [tia, uma] { expect is_refused(uphold(judge, id), 403, "own_decision") }
    _ = appeal(tia, id)
    expect is_refused(uphold(tia, id), 403, "own_entry")

    // None of that bars them from another claim in the file.
    other = enter(ann, own("disability", vera))
    _ = deny(bo, other)
    for judge in [tia, uma] {
      _ = appeal(ann, other)
      expect uphold(judge, other).text_at("status") == "denied"
    }
  })
}

// ## Revising

test "a denial is revised on a late document, and keeps its place in the queue" {
  with_server(() => {
    Office { ann, bo, sam, vera, .. } = open_office()
    id = enter(ann, own("five_point", vera), document(years(2010, 2014)))
    entered_at = ann.get("/claims").text_at("items.0.entered_at")
    expect is_refused(appeal(ann, id), 409, "not_decided")
    _ = deny(bo, id)
    expect is_refused(revise(sam, id, since(2009)), 409, "no_appeal")

    move_clock(2h)
    late = document(since(2015))
    expect appeal(ann, id, late).status() == 200
    expect ann.get("/claims?status=appealed").text_at("items.0.entered_at") == entered_at
    expect ids_in(ann.get("/claims?status=denied")).is_empty()
    expect is_refused(appeal(ann, id), 409, "appeal_open")
    expect is_refused(grant(bo, id), 409, "already_decided")

    expect is_refused(revise(sam, id, since(2009)), 409, "not_documented")
    revised = revise(sam, id, since(2012))
    expect revised.status() == 200 and revised.text_at("status") == "granted"
    expect points_on(ann, vera, "2011-12-31") == 0 and points_on(ann, vera, "2012-01-01") == 5
    expect events(revised) == "entered denied appealed revised"
    expect revised.json_at("history.2.documents") == "[{late}]"
      and revised.int_at("documents.size") == 1
    expect details(revised, 3) == "\"periods\":[{since(2012)}],\"reasons\":\"it was wrong\"}"

    // The first appeal's document still counts, but its reviser may not rule again.
    _ = appeal(ann, id)
    expect is_refused(uphold(sam, id), 403, "own_decision")
    expect revise(log_in("admin"), id, since(2016)).json_at("in_force") == "[{since(2016)}]"
  })
}

test "nobody rules on a claim that they entered, appealed or decided, and it takes two appeals" {
  with_server(() => {
    Office { ann, bo, sam, vera, .. } = open_office()
    (tia, uma, admin) = (hired("tia", "supervisor"), hired("uma", "supervisor"), log_in("admin"))
    id = enter(sam, own("disability", vera))
    _ = grant(tia, id)
    expect appeal(admin, id).status() == 200
    expect uphold(bo, id).status() == 403 and revise(bo, id).status() == 403
    for at, judge in [sam, admin, tia] {
      code = ["own_entry", "own_entry", "own_decision"][at]
      expect is_refused(uphold(judge, id), 403, code) and is_refused(revise(judge, id), 403, code)
    }

    upheld = uphold(uma, id)
    expect upheld.text_at("status") == "granted" and upheld.json_at("in_force") == "[{since(2020)}]"
    expect appeal(ann, id).status() == 200
    expect is_refused(uphold(admin, id), 403, "own_entry")
    revised = revise(uma, id)
    expect revised.text_at("status") == "denied" and revised.json_at("history.5.periods") == "[]"
    expect points_on(ann, vera, "2021-01-01") == 0
    expect is_refused(appeal(ann, id), 409, "too_many_appeals")
  })
}

test "a revision has to name its periods, and takes up to 10 in order" {
  with_server(() => {
    office = open_office()
    Office { ann, sam, vera, .. } = copy office
    id = office.granted(own("five_point", vera), since(2020))
    expect ann.post("/claims/{id}/appeal", `{"reasons":" "}`).status() == 400
    expect ann.post("/claims/{id}/appeal", `{"reasons":"why","documents":null}`).status() == 200
    for body in [`{"reasons":"why"}`, `{"periods":null,"reasons":"why"}`, `{"periods":[]}`] {
      expect sam.post("/claims/{id}/revise", body).status() == 400
    }

    expect revise(sam, id, "{since(2021)},{years(2020, 2020)}").status() == 400
    expect revise(sam, id, single_days(11).join(",")).status() == 400
    ten = single_days(10).join(",")
    expect revise(sam, id, ten).json_at("in_force") == "[{ten}]"
  })
}

test "a revision undoes suspensions, but they still count toward the limit" {
  with_server(() => {
    office = open_office()
    Office { ann, bo, vera, .. } = copy office
    id = office.granted(own("five_point", vera), since(2020))
    for period in single_days(10) { _ = suspend(bo, id, period) }
    office.appeal_and_revise(id, since(2020))
    expect ann.get("/claims/{id}").text_at("status") == "granted"
    expect points_on(ann, vera, "2020-01-01") == 5
    expect is_refused(suspend(bo, id, since(2024)), 409, "too_many_suspensions")
    expect suspend(bo, id, since(2020)).text_at("status") == "suspended"
  })
}

test "revising a veteran's denial suspends the derived claims, as a grant does" {
  with_server(() => {
    office = open_office()
    Office { ann, bo, vera, lee, .. } = copy office
    spouse = office.granted(derived("spouse", lee, vera), since(2020))
    id = enter(ann, own("five_point", vera))
    _ = deny(bo, id)
    office.appeal_and_revise(id, since(2022))
    shown = ann.get("/claims/{spouse}")
    expect events(shown) == "entered granted suspended"
    expect shown.int_at("history.2.caused_by") == id and shown.text_at("history.2.by_name") == "sam"
    expect shown.json_at("in_force") == "[{years(2020, 2021)}]"
  })
}

test "a retried ruling doesn't close the next appeal" {
  with_server(() => {
    office = open_office()
    Office { ann, sam, vera, .. } = copy office
    for is_revision in [false, true] {
      id = office.granted(own("five_point", vera), since(2020))
      retrying = sam.with_header("idempotency-key", "k{id}")
      var replies = List<Text>()
      for _ in 0..2 {
        _ = appeal(ann, id)
        reply = if is_revision { revise(retrying, id) } else { uphold(retrying, id) }
        expect reply.status() == 200
        replies.push(reply.body)
      }

      expect replies[0] == replies[1] and ann.get("/claims/{id}").text_at("status") == "appealed"
    }
  })
}

// ## Suspending during an appeal

test "a revision doesn't undo a death during its appeal, unless the supervisor overrules that" {
  overrules = each(false, true)
  with_server(() => {
    office = open_office()
    Office { ann, bo, sam, vera, lee, .. } = copy office
    id = office.granted(own("five_point", vera), since(2018))
    _ = appeal(ann, id)
    suspended = suspend(bo, id, since(2024))
    widows = office.granted(derived("spouse", lee, vera), since(2024))

    expect is_refused(revise(sam, id, since(2010)), 409, "not_documented")
    expect is_refused(revise(sam, id, since(2010), overrule: true), 409, "not_documented")
    expect is_refused(revise(sam, id, since(2015)), 409, "suspended_during_appeal")
    expect ann.get("/claims/{id}").body == suspended.body
    expect events(ann.get("/claims/{widows}")) == "entered granted"

    revised = if overrules {
      revise(sam, id, since(2015), overrule: true)
    } else {
      revise(sam, id, years(2015, 2023))
    }

    expect revised.status() == 200
    expect (points_on(ann, vera, "2026-06-01"), points_on(ann, lee, "2026-06-01"))
      == if overrules { (5, 0) } else { (0, 10) }
  })
}

test "a revision doesn't undo a forfeit during its appeal, unless that was lifted" {
  is_lifted = each(false, true)
  with_server(() => {
    office = open_office()
    Office { ann, bo, sam, .. } = copy office
    (spouse, veterans) = office.couple(since(2020))
    _ = suspend(bo, veterans, since(2020))
    _ = appeal(ann, spouse)
    expect took_and_forfeited(suspend(bo, spouse, since(2024)), 4, "", since(2024))
    for reply in [
      revise(sam, spouse, since(2020)),
      revise(sam, spouse, since(2020), overrule: false),
    ] {
      expect is_refused(reply, 409, "suspended_during_appeal")
    }

    if is_lifted {
      expect lift(bo, spouse).status() == 200
    } else {
      expect uphold(sam, spouse).status() == 200 and appeal(ann, spouse).status() == 200
    }

    expect revise(sam, spouse, since(2020)).json_at("in_force") == "[{since(2020)}]"
  })
}

test "a suspension during its appeal is a revision's last check, and the only one that's overruled" {
  with_server(() => {
    office = open_office()
    Office { ann, sam, .. } = copy office
    (spouse, _) = office.couple(since(2024))
    _ = appeal(ann, spouse)
    _ = suspend(sam, spouse, since(2022))
    for overrule in [false, true] {
      expect is_refused(revise(sam, spouse, since(2020), overrule), 403, "own_decision")
      refused = revise(log_in("admin"), spouse, since(2020), overrule)
      expect is_refused(refused, 409, "veteran_holds_preference")
    }
  })
}

test "`overrule` is a Boolean that only a revision takes, and the history doesn't show it" {
  with_server(() => {
    office = open_office()
    Office { ann, bo, sam, vera, .. } = copy office
    id = office.granted(own("five_point", vera), since(2018))
    _ = appeal(ann, id)
    _ = suspend(bo, id, since(2024))
    as_text = `{"periods":[{"from":"2015-01-01"}],"reasons":"why","overrule":"true"}`
    expect sam.post("/claims/{id}/revise", as_text).status() == 400
    expect sam.post("/claims/{id}/uphold", `{"reasons":"why","overrule":true}`).status() == 400

    revised = revise(sam, id, since(2015), overrule: true)
    expect revised.status() == 200
    entry = json.decode<Map<Text, json.RawJson>>(revised.json_at("history.4"))
    expect entry.keys() == ["event", "by", "by_name", "at", "periods", "reasons"]
  })
}

test "a death that races a revision stands, whether it's recorded during its appeal or after" {
  with_server(() => {
    office = open_office()
    Office { ann, bo, sam, vera, .. } = copy office
    id = office.granted(own("five_point", vera), since(2018))
    _ = appeal(ann, id)
    replies = simulate(only: [], () => tasks.map_index(2, i => {
      if i == 0 { suspend(bo, id, since(2024)) } else { revise(sam, id, since(2015)) }
    }))

    is_revised = replies[1].status() == 200
    expect is_revised or is_refused(replies[1], 409, "suspended_during_appeal")
    expect in_force(ann, id) == "[{years(if is_revised { 2015 } else { 2018 }, 2023)}]"
  })
}
