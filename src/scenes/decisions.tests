// Entering, granting and denying claims.
import tasks
import server/scenarios { move_clock }
import server/test_db
import ./helpers/answers { is_refused }
import ./helpers/bodies { between, derived, discharge_paper, document, onward, own, since, years }
import ./helpers/requests { deny, enter, grant, in_force, log_in, points_on, register, send_claim }
import ./helpers/setup { Office, hired, open_office, with_server }

with scenarios

// ## Entering claims

test "a claim is entered with its documents, and says who entered it" {
  with_server(() => {
    ann = hired("ann")
    (vera, sam) = (register(ann, "vera"), register(ann, "sam"))
    entered = send_claim(ann, derived("spouse", sam, vera))
    expect entered.status() == 201 and entered.text_at("status") == "pending"
    expect entered.int_at("claimant_id") == sam and entered.int_at("veteran_id") == vera
    expect entered.text_at("relationship") == "spouse"
      and entered.json_at("documents") == "[{discharge_paper}]"
    expect entered.text_at("history.0.by_name") == "ann"
    expect entered.text_at("history.0.at").starts_with("2027-03-01T09:00")

    expect ann.get("/claims/{entered.int_at("id")}").body == entered.body
    expect ann.get("/claims/99").status() == 404
    expect send_claim(ann, own("five_point", vera)).int_at("veteran_id") == vera
  })
}

test "a claim that makes no sense is refused" {
  with_server(() => {
    ann = hired("ann")
    (vera, sam) = (register(ann, "vera"), register(ann, "sam"))
    for fields in [
      own("five_point", 99),
      own("derived", sam),
      derived("spouse", sam, 99),
      derived("spouse", vera, vera),
      derived("cousin", sam, vera),
      derived("spouse", sam, vera).replace("derived", "disability"),
    ] {
      expect send_claim(ann, fields).status() == 400
    }

    expect ann.post("/claims", `{"kind":"disability","claimant_id":1,"documents":[]}`).status()
      == 400
    expect test_db.rows("select id from claim").is_empty()
  })
}

test "a retry doesn't enter a claim twice, even if a reply is lost" {
  with_server(() => {
    ann = hired("ann")
    fields = own("five_point", register(ann, "vera"))
    retrying = ann.with_header("idempotency-key", "k")
    _ = simulate(only: [:lost_reply], () => send_claim(retrying, fields))
    expect send_claim(retrying, fields).status() == 201
    expect test_db.rows("select id from claim").size == 1
  })
}

// ## Deciding claims

test "a grant or a denial records who made it, when and why, and is final" {
  with_server(() => {
    Office { ann, bo, sam, vera, .. } = open_office()
    (first, second) = (enter(ann, own("five_point", vera)), enter(ann, own("disability", vera)))
    move_clock(2h)
    granted = grant(bo, first)
    expect granted.text_at("status") == "granted" and granted.text_at("history.1.by_name") == "bo"
    expect granted.text_at("history.1.at").starts_with("2027-03-01T11:00")
    expect granted.json_at("history.1.periods") == `[{"from":"2020-01-01"}]`
    expect granted.text_at("history.1.reasons") == "it qualifies"

    denied = deny(sam, second)
    expect denied.text_at("status") == "denied" and denied.text_at("history.1.event") == "denied"
    expect denied.text_at("history.1.by_name") == "sam"
    expect denied.text_at("history.1.reasons") == "too little service"

    for id in [first, second] {
      expect is_refused(grant(sam, id), 409, "already_decided")
      expect is_refused(deny(bo, id), 409, "already_decided")
    }

    expect ann.get("/claims/{first}").body == granted.body
    expect ann.get("/claims/{second}").body == denied.body
    expect deny(bo, 99).status() == 404
  })
}

test "nobody decides a claim that they entered, whatever their role or session" {
  with_server(() => {
    Office { vera, .. } = open_office()
    for name in ["ann", "admin"] {
      id = enter(log_in(name), own("five_point", vera))
      expect is_refused(grant(log_in(name), id), 403, "own_entry")
      expect is_refused(deny(log_in(name), id), 403, "own_entry")
    }
  })
}

test "a grant needs reasons, and dates that the documents cover" {
  with_server(() => {
    Office { ann, bo, vera, .. } = open_office()
    id = enter(ann, own("five_point", vera), document(since(2020)))
    expect is_refused(grant(bo, id, onward("2019-12-31")), 409, "not_documented")
    expect grant(bo, id, "").status() == 400
    expect grant(bo, id, between("2021-01-02", "2021-01-01")).status() == 400
    expect grant(bo, id, "{since(2021)},{since(2022)}").status() == 400
    blank = bo.post("/claims/{id}/deny", `{"reasons":" "}`)
    expect blank.status() == 400 and blank.contains("not blank")
    expect bo.get("/claims/{id}").text_at("status") == "pending"
  })
}

test "when two adjudicators decide a claim at once, only one decision stands" {
  with_server(() => {
    Office { ann, bo, vera, .. } = open_office()
    cy = hired("cy")
    id = enter(ann, own("five_point", vera))
    statuses =
      tasks.map_index(2, i => if i == 0 { grant(bo, id).status() } else { deny(cy, id).status() })
    expect statuses.sorted() == [200, 409]
    expect ann.get("/claims/{id}").text_at("status")
      == if statuses[0] == 200 { "granted" } else { "denied" }
  })
}

// ## Derived claims

test "a derived claim is refused for any date on which the veteran holds preference" {
  with_server(() => {
    Office { ann, bo, vera, lee, .. } = open_office()
    _ = grant(bo, enter(ann, own("five_point", vera)), years(2022, 2022))
    id = enter(ann, derived("spouse", lee, vera))
    for dates in [since(2020), onward("2022-12-31"), between("2020-01-01", "2022-01-01")] {
      expect is_refused(grant(bo, id, dates), 409, "veteran_holds_preference")
    }

    around = "{years(2020, 2021)},{since(2023)}"
    expect grant(bo, id, around).json_at("in_force") == "[{around}]"
  })
}

test "a veteran's new grant suspends their derived claims for its dates, and no others" {
  with_server(() => {
    Office { ann, bo, sam, vera, lee, .. } = open_office()
    pat = register(ann, "pat")
    spouse = enter(ann, derived("spouse", lee, vera))
    parent = enter(sam, derived("parent", pat, vera))
    earlier = enter(ann, derived("parent", pat, vera))
    unrelated = enter(ann, derived("parent", pat, register(ann, "victor")))
    pending = enter(ann, derived("spouse", lee, vera))
    for id in [spouse, parent, unrelated] { _ = grant(bo, id) }
    _ = grant(bo, earlier, years(2020, 2021))
    before = ann.get("/claims/{spouse}")

    move_clock(2h)
    (id, year) = (enter(ann, own("disability", vera)), years(2022, 2022))
    granted = grant(sam, id, year)
    for suspended in [spouse, parent] {
      shown = ann.get("/claims/{suspended}")
      expect shown.text_at("status") == "suspended" and shown.int_at("history.size") == 3
      expect shown.json_at("in_force") == "[{years(2020, 2021)},{since(2023)}]"
      expect shown.json_at("history.2.periods") == "[{year}]"
      expect shown.int_at("history.2.caused_by") == id
        and shown.text_at("history.2.by_name") == "sam"
      expect shown.text_at("history.2.at") == granted.text_at("history.1.at")
      expect shown.text_at("history.2.reasons").starts_with("The veteran was granted preference")
    }

    expect ann.get("/claims/{spouse}").json_at("history.1") == before.json_at("history.1")
    for other in [earlier, unrelated] {
      expect ann.get("/claims/{other}").text_at("status") == "granted"
    }

    expect ann.get("/claims/{pending}").text_at("status") == "pending"
  })
}

test "only a grant of the veteran's own keeps a spouse and a parent from holding preference" {
  with_server(() => {
    office = open_office()
    Office { ann, bo, vera, lee, .. } = copy office
    pat = register(ann, "pat")
    _ = office.granted(derived("spouse", vera, register(ann, "victor")), since(2020))
    pending = enter(ann, own("five_point", vera))
    _ = office.granted(derived("spouse", lee, vera), since(2020))
    _ = office.granted(derived("parent", pat, vera), since(2020))
    expect [vera, lee, pat].map(person => points_on(ann, person, "2022-06-01")) == [10, 10, 10]

    expect grant(bo, pending, since(2022)).status() == 200
    expect [vera, lee, pat].map(person => points_on(ann, person, "2022-06-01")) == [10, 0, 0]
  })
}

test "when a veteran and a spouse are granted at once, only the veteran holds preference" {
  with_server(() => {
    Office { ann, bo, sam, vera, lee, .. } = open_office()
    ids = [enter(ann, own("five_point", vera)), enter(ann, derived("spouse", lee, vera))]
    statuses =
      simulate(only: [], () => tasks.map_index(2, i => grant([bo, sam][i], ids[i]).status()))
    expect statuses[0] == 200
    expect in_force(ann, ids[0]) == "[{since(2020)}]" and in_force(ann, ids[1]) == "[]"
    status = ann.get("/claims/{ids[1]}").text_at("status")
    expect (statuses[1], status) is (200, "suspended") | (409, "pending")
  })
}
