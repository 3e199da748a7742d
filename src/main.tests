// These tests run the real server beside an empty database, on a simulated network and clock. The
// clock starts on 2027-03-01.
import json
import tasks
import time
import server/access_test { Customer }
import server/db
import server/request_search
import server/scenarios { Reply, anonymous, day, move_clock }
import server/test_db
import server/two_worlds
import ./scenes/helpers/answers { history, ids_in, is_refused }
import ./scenes/helpers/bodies {
  between, daily_documents, derived, discharge_paper, document, onward, own, since, single_days,
  years,
}
import ./scenes/helpers/direct_writes {
  correct_directly, decide_directly, outcome_of, outcome_of_both, suspend_directly,
}
import ./scenes/helpers/requests {
  appeal, code_for, deny, enter, grant, lift, log_in, points_on, register, revise, revoke,
  send_claim, send_invitation, send_person, suspend, uphold,
}
import ./scenes/helpers/setup {
  Leaders, Office, appoint_leaders, hire, hired, open_office, open_office_with_four_claims,
  with_server,
}

with scenarios

// ## Histories

test "a history that was shown once begins every one that's shown later" {
  with_server(() => {
    Office { ann, bo, cy, vera, lee, .. } = open_office()
    id = enter(ann, derived("spouse", lee, vera))
    var before = history(ann.get("/claims/{id}"))

    // The dates are out of order, and so are the names, so that sorting by either would show.
    for step in 0..5 {
      reply = match step {
        0 => grant(bo, id)
        1 => suspend(cy, id, years(2024, 2024))
        2 => grant(bo, enter(ann, own("five_point", vera)), years(2021, 2021))
        3 => suspend(cy, id, since(2026))
        else => suspend(bo, id, since(2020))
      }

      shown = ann.get("/claims/{id}")
      if reply.int_at("id") == id { expect reply.body == shown.body }
      now = history(shown)
      expect now.size == before.size + 1 and now[..before.size] == before
      before = now
    }
  })
}

// ## Queues

test "the queues are searched by kind, status and age" {
  with_server(() => {
    Office { ann, bo, vera, lee, .. } = open_office()
    _ = grant(bo, enter(ann, derived("spouse", lee, vera)))
    _ = grant(bo, enter(ann, own("five_point", vera)))
    move_clock(day * 7)
    _ = deny(log_in("bo"), enter(log_in("ann"), own("disability", vera)))
    move_clock(day * 3)
    _ = enter(log_in("bo"), own("disability", lee))
    move_clock(day - 1m)

    // Claims 1 and 2 are now a minute short of 11 days old, 3 is 3 days old, and 4 is 0.
    searcher = log_in("bo")
    searches: List<(Text, List<Int>)> = [
      ("", [1, 2, 3, 4]),
      ("order=newest", [4, 3, 2, 1]),
      ("kind=disability", [3, 4]),
      ("kind=derived&kind=five_point", [1, 2]),
      ("status=suspended", [1]),
      ("status=granted&status=denied", [2, 3]),
      ("kind=disability&status=pending", [4]),
      ("min_age_days=3", [1, 2, 3]),
      ("min_age_days=4", [1, 2]),
      ("max_age_days=0", [4]),
      ("max_age_days=2", [4]),
      ("min_age_days=3&max_age_days=9", [3]),
      ("min_age_days=10&max_age_days=10", [1, 2]),
      ("min_age_days=36500", []),
      ("claimant_id={lee}", [1, 4]),
      ("veteran_id={vera}", [1, 2, 3]),
      ("entered_by_me=true", [4]),
      ("entered_by_me=false", [1, 2, 3]),
    ]

    for (query, ids) in searches { expect ids_in(searcher.get("/claims?{query}")) == ids }
    for query in ["kind=ten", "status=open", "min_age_days=-1", "max_age_days=36501", "after=x"] {
      expect searcher.get("/claims?{query}").status() == 400
    }
  })
}

test "deciding a page of the queue skips nothing on the next" {
  with_server(() => {
    Office { ann, bo, vera, .. } = open_office()
    for _ in 0..3 { _ = enter(ann, own("five_point", vera)) }
    first = bo.get("/claims?status=pending&limit=2")
    expect ids_in(first) == [1, 2]

    for id in ids_in(first) { _ = deny(bo, id) }
    expect ids_in(bo.get("/claims?status=pending&limit=2&after={first.text_at("next")}")) == [3]
  })
}

// ## Mistyped queries

fn is_bad_field(reply: Reply, field: Str) -> Bool {
  reply.status() == 400 and reply.text_at("field") == field
}

fn is_unknown_field(reply: Reply, field: Str) -> Bool {
  is_bad_field(reply, field) and reply.text_at("code") == "unknown_name"
}

test "a mistyped question about points is refused, and isn't answered for today" {
  with_server(() => {
    Office { ann, bo, vera, .. } = open_office()
    _ = grant(bo, enter(ann, own("disability", vera)))
    path = "/people/{vera}/points"
    expect points_on(ann, vera, "2019-12-31") == 0 and ann.get(path).int_at("points") == 10
    expect is_unknown_field(ann.get("{path}?date=2019-12-31"), "date")
    expect is_unknown_field(ann.get("{path}?on=2019-12-31&date=x"), "date")
    expect is_bad_field(ann.get("{path}?on="), "on")
  })
}

test "a mistyped search is refused, and doesn't list everything" {
  with_server(() => {
    (admin, ann) = (log_in("admin"), hired("ann"))
    expect is_unknown_field(admin.get("/claims?state=pending"), "state")
    expect is_unknown_field(admin.get("/claims?claimant=5"), "claimant")
    expect is_unknown_field(admin.get("/people?name=x"), "name")
    expect is_unknown_field(admin.get("/staff?role=supervisor"), "role")
    expect is_bad_field(admin.get("/people?reference="), "reference")
    expect is_bad_field(admin.get("/claims?claimant_id="), "claimant_id")
    expect is_bad_field(admin.get("/claims?entered_by_me="), "entered_by_me")
    expect admin.get("/claims?status=pending&status=denied&limit=1&after=").status() == 200

    expect anonymous().get("/claims?state=pending").status() == 401
    expect ann.get("/staff?role=supervisor").status() == 403
  })
}

test "the routes that show one person or one claim don't look at a query" {
  with_server(() => {
    Office { ann, vera, .. } = open_office()
    id = enter(ann, own("five_point", vera))
    for path in ["/people/{vera}", "/claims/{id}"] {
      (plain, asked) = (ann.get(path), ann.get("{path}?x=1&on="))
      expect plain.status() == 200 and asked.status() == 200 and asked.body == plain.body
    }
  })
}

// Each route that takes a query, with its fields as README.md gives them.
table Asking | path: Str          | fields: Str {
  people     | "/people"          | "reference limit after"
  points     | "/people/1/points" | "on"
  staff      | "/staff"           | "after"
  claims     | "/claims"          | "kind status min_age_days max_age_days claimant_id veteran_id entered_by_me order limit after"
}

// Every route's fields, each with a value that fits it, and some that no route takes.
const query_pairs: List<(Text, Text)> = [
  ("reference", "vera"),
  ("on", "2020-01-01"),
  ("kind", "derived"),
  ("status", "pending"),
  ("min_age_days", "1"),
  ("max_age_days", "1"),
  ("claimant_id", "1"),
  ("veteran_id", "1"),
  ("entered_by_me", "true"),
  ("order", "newest"),
  ("limit", "1"),
  ("after", ""),
  ("On", "2020-01-01"),
  ("kind[]", "derived"),
  ("after ", "x"),
  ("id", "1"),
  ("é", "x"),
]

test "any field on any route is either one that it takes, with a value, or refused" {
  route = each(Asking.all)
  with_server(() => {
    admin = log_in("admin")
    _ = register(admin, "vera")
    takes = route.fields.words().list()
    for (name, value) in query_pairs {
      // It's tried alone, and on each side of a field that's fine.
      (other, fitting) = query_pairs.first_where(pair => takes.has(pair.0)) else panic("no field")
      for around in ["@", "{other}={fitting}&@", "@&{other}={fitting}"] {
        if name == other and around != "@" { continue }
        for ending in ["={value}", "=", ""] {
          pair = "{name.percent_encode()}{ending}"
          reply = admin.get("{route.path}?{around.replace("@", pair)}")
          if not takes.has(name) {
            expect is_unknown_field(reply, name)
          } else if ending.size <= 1 and name != "after" {
            expect is_bad_field(reply, name)
          } else {
            expect reply.status() == 200
          }
        }
      }
    }
  })
}

test "the staff list refuses an `after` that it never gave, and doesn't say that there's no staff" {
  with_server(() => {
    Leaders { admin, .. } = appoint_leaders()
    for name in ["vera", "lee"] { _ = register(admin, name) }
    from_people = admin.get("/people?limit=1").text_at("next")
    for after in ["null", "undefined", "None", "sam", from_people[..]] {
      expect is_bad_field(admin.get("/staff?after={after}"), "after")
    }

    expect admin.get("/staff?after=").int_at("items.size") == 3
  })
}

test "each list shows every item once by its own `next`, and refuses any other `after`" {
  set_time_limit(2m)
  with_server(() => {
    admin = log_in("admin")
    for n in 0..120 {
      _ = enter(admin, own("five_point", register(admin, "veteran-{n}")))
      if n > 0 { _ = code_for(admin, "clerk-{n}") }
    }

    paths = ["/people", "/claims", "/staff"]
    nexts = paths.map(path => admin.get(path).text_at("next"))
    for at, path in paths {
      next = nexts[at]
      (first, last) = (admin.get(path), admin.get("{path}?after={next}"))
      ids = [first, last].flat_map(page => {
        List.filled_by(page.int_at("items.size"), i => page.text_at("items.{i}.id"))
      })

      expect ids.size == 120 and Set.of(ids).size == 120 and not last.contains(`"next"`)

      // No page ends before its 100th item, and the last page has no `next`.
      wrong: List<Text> = ["null", "0", " ", "é", "\0", ids[0], ids[98], ids[119]]
      damaged: List<Text> = [next[1..], next[..next.size - 1], "{next}0", next.upper_ascii()]
      for after in wrong + damaged + nexts.filter(other => other != next) {
        expect admin.get("{path}?after={after.percent_encode()}").status() == 400
      }
    }
  })
}

// ## Limits

test "a name, a title and a location take 200 characters, a reference 64 and reasons 2,000" {
  with_server(() => {
    Office { ann, bo, vera, .. } = open_office()
    for (extra, status) in [(1, 400), (0, 201)] {
      line = "é".repeat(200 + extra)
      person = json.object().put("reference", "A-1").put("name", line).finish()
      expect ann.post("/people", person).status() == status
      expect send_person(ann, "a".repeat(64 + extra)).status() == status
      for text in ["DD-214", "box 7"] {
        paper = discharge_paper.replace(text, line)
        expect send_claim(ann, own("five_point", vera), paper).status() == status
      }
    }

    (id, longest) = (enter(ann, own("five_point", vera)), "é".repeat(2_000))
    expect bo.post("/claims/{id}/deny", "\{\"reasons\":\"{longest}é\"}").status() == 400
    expect bo.post("/claims/{id}/deny", "\{\"reasons\":\"{longest}\"}").status() == 200
    expect ann.get("/claims/{id}").text_at("history.1.reasons") == longest
  })
}

test "a claim keeps up to 20 documents, and a grant up to 10 periods, as they were given" {
  with_server(() => {
    Office { ann, bo, vera, lee, .. } = open_office()
    fields = derived("parent", lee, vera)
    expect send_claim(ann, fields, daily_documents(21)).status() == 400
    id = enter(ann, fields, daily_documents(20))
    expect grant(bo, id, single_days(11).join(",")).status() == 400
    expect grant(bo, id, single_days(10).join(",")).status() == 200

    shown = ann.get("/claims/{id}")
    expect shown.text_at("relationship") == "parent"
    expect shown.json_at("documents") == "[{daily_documents(20)}]"
    expect shown.json_at("history.1.periods") == "[{single_days(10).join(",")}]"
  })
}

test "an eleventh suspension by hand is refused, unless it ends the grant" {
  with_server(() => {
    Office { ann, bo, vera, .. } = open_office()
    id = enter(ann, own("five_point", vera))
    _ = grant(bo, id)
    for period in single_days(10) { expect suspend(bo, id, period).status() == 200 }
    expect is_refused(suspend(bo, id, onward("2020-01-12")), 409, "too_many_suspensions")
    expect suspend(bo, id, onward("2020-01-11")).json_at("in_force") == "[]"
  })
}

test "a full file takes no more claims, and its first and last both count" {
  set_time_limit(2m)
  with_server(() => {
    Office { ann, bo, vera, lee, .. } = open_office()
    ids = List.filled_by(99, _ => enter(ann, own("five_point", vera)))
    spouse = enter(ann, derived("spouse", lee, vera))
    expect is_refused(send_claim(ann, own("disability", vera)), 409, "file_full")

    _ = grant(bo, spouse)
    for (id, date) in [(ids[0], "2021-01-01"), (ids[98], "2022-01-01")] {
      expect points_on(ann, vera, date) == 0 and points_on(ann, lee, date) == 10
      _ = grant(bo, id, between(date, date))
      expect points_on(ann, vera, date) == 5 and points_on(ann, lee, date) == 0
    }
  })
}

test "derived claims take at most 50 places, so the veteran can still claim" {
  set_time_limit(2m)
  with_server(() => {
    Office { ann, bo, vera, lee, .. } = open_office()
    for _ in 0..49 { _ = deny(bo, enter(ann, derived("parent", lee, vera))) }
    expect grant(bo, enter(ann, derived("spouse", lee, vera))).status() == 200
    refused = send_claim(ann, derived("spouse", lee, vera))
    expect is_refused(refused, 409, "file_full") and refused.contains("50 derived claims")

    expect grant(bo, enter(ann, own("five_point", vera)), since(2022)).status() == 200
    expect points_on(ann, vera, "2022-01-01") == 5 and points_on(ann, lee, "2022-01-01") == 0
    for _ in 0..49 {
      expect send_claim(ann, own("disability", vera)).status() == 201
    }

    full = send_claim(ann, own("disability", vera))
    expect is_refused(full, 409, "file_full") and full.contains("100 claims")
  })
}

test "a veteran's own claims may take more than half of the file" {
  set_time_limit(2m)
  with_server(() => {
    Office { ann, vera, lee, .. } = open_office()
    for _ in 0..70 { _ = enter(ann, own("five_point", vera)) }
    for _ in 0..30 { _ = enter(ann, derived("spouse", lee, vera)) }
    full = send_claim(ann, derived("spouse", lee, vera))
    expect is_refused(full, 409, "file_full") and full.contains("100 claims")
  })
}

test "two derived claims that race for the last place don't both get it" {
  set_time_limit(2m)
  with_server(() => {
    Office { ann, bo, vera, lee, .. } = open_office()
    fields = derived("spouse", lee, vera)
    for _ in 0..49 { _ = enter(ann, fields) }
    statuses = tasks.map_index(2, i => send_claim([ann, bo][i], fields).status())
    expect statuses.sorted() == [201, 409]
  })
}

test "someone's points can be read, however broken up their grants are" {
  set_time_limit(5m)
  with_server(() => {
    Office { ann, bo, lee, .. } = open_office()
    for n in 0..3 {
      veteran = register(ann, "veteran-{n}")
      for _ in 0..34 { _ = grant(bo, enter(ann, derived("parent", lee, veteran))) }
    }

    // Each claim loses every other day, 660 times, as it would to 66 grants of its veteran's.
    expect outcome_of_both(
      """
        insert into suspension (veteran_id, claim_id, periods, reasons, made_by, made_at)
        select veteran_id, claim_id, lost.periods, 'why', made_by, made_at
        from decision, (
          select jsonb_agg(jsonb_build_object('from', date, 'through', date) order by n) as periods
          from (select n, date '2020-01-02' + 2 * n as date from generate_series(0, 659) n) dates
          group by n / 10 order by n / 10) lost
        """,
      then: "update claim set status = 'suspended'",
    ) == "saved"

    expect points_on(ann, lee, "2020-01-02") == 0 and points_on(ann, lee, "2020-01-03") == 10
  })
}

test "changes and points don't read what a restoration has superseded" {
  with_server(() => {
    office = open_office()
    Office { ann, vera, lee, .. } = copy office
    _ = office.granted(derived("spouse", lee, vera), since(2020))
    id = office.granted(own("five_point", vera), since(2021))
    office.appeal_and_revise(id, since(2023))

    // This stands for the millions of periods that slow/fullest_appeals.py makes.
    expect outcome_of("""
      insert into suspension (id, veteran_id, claim_id, periods, reasons, caused_by, made_by, made_at)
      select 0, veteran_id, claim_id, '"unreadable"', reasons, caused_by, made_by, made_at
      from suspension
      """)
      == "saved"

    expect points_on(ann, lee, "2022-12-31") == 10 and points_on(ann, lee, "2023-01-01") == 0
    expect appeal(ann, id).status() == 200 and revise(log_in("admin"), id).status() == 200
    expect points_on(ann, lee, "2023-01-01") == 10
  })
}

// Each of the `derived` claims was suspended `by_hand` so many times, and then lost and regained
// its dates in so many `restorations`. Every list of dates in those entries has so many `periods`.
data Fullness { derived: Int, by_hand: Int, restorations: Int, periods: Int }

// Writes histories of that size straight to the database, since slow/fullest_appeals.py takes
// minutes. Lee is left with every other day from 2020-01-01. Returns the first of her claims.
fn Office.write_long_histories(self, size: Fullness) -> Int {
  veterans = @granted(own("five_point", @vera), years(2015, 2015))
  ids = List.filled_by(size.derived, _ => @granted(derived("spouse", @lee, @vera), since(2020)))
  expect outcome_of_both(
    """
      with dates as (
        select jsonb_agg(period order by n) filter (where n % 2 = 0) as even,
          jsonb_agg(period order by n) filter (where n % 2 = 1) as odd
        from generate_series(0, 2 * {size.periods}::int - 1) n,
          jsonb_build_object('from', date '2020-01-01' + n, 'through', date '2020-01-01' + n) period),
      spouses as (select * from decision where claim_id <> {veterans}),
      by_hand as (
        insert into suspension (id, veteran_id, claim_id, periods, forfeited, reasons, made_by, made_at)
        select 1000 * claim_id - n, veteran_id, claim_id, even, odd, 'why', made_by, made_at
        from spouses, dates, generate_series(1, {size.by_hand}::int) n),
      caused as (
        insert into suspension (id, veteran_id, claim_id, periods, caused_by, reasons, made_by, made_at)
        select 1000 * claim_id + 2 * n, veteran_id, claim_id, even, {veterans}, 'why', made_by, made_at
        from spouses, dates, generate_series(1, {size.restorations}::int) n),
      restored as (
        insert into correction (id, veteran_id, claim_id, kind, periods, in_force, still_lost,
          caused_by, reasons, made_by, made_at)
        select 1000 * claim_id + 2 * n + 1, veteran_id, claim_id, 'restored', even, even, odd,
          {veterans}, 'why', made_by, made_at
        from spouses, dates, generate_series(1, {size.restorations}::int) n)
      update claim set status = 'suspended' where kind = 'derived'
      """,
    then: "select setval('suspension_id_seq', 1000000)",
  ) == "saved"
  ids[0]
}

test "a history of over 575,000 periods can be read" {
  set_time_limit(5m)
  with_server(() => {
    office = open_office()
    id = office.write_long_histories(Fullness {
      derived: 1,
      by_hand: 2,
      restorations: 146,
      periods: 1_951,
    })

    expect office.ann.get("/claims/{id}").status() == 200
  })
}

test "a spouse's points can be read from a file whose derived claims are all broken up" {
  set_time_limit(5m)
  (derived, periods) = each((33, 1_311), (50, 971))
  with_server(() => {
    office = open_office()
    _ = office.write_long_histories(Fullness { derived, by_hand: 2, restorations: 1, periods })
    expect points_on(office.ann, office.lee, "2020-01-03") == 10
  })
}

// These sizes are about the most that the limits allow. A list gains up to 40 periods from its own
// claim and from each of the veteran's: 10 from a grant, 20 from revisions and 10 from suspensions.
// Each of the veteran's claims can bring about two restorations. The first file has the longest
// history, and the second has the most for a change or a question about points to load.
test "every route answers in full, however full the file is" {
  set_time_limit(10m)
  size = each(
    Fullness { derived: 1, by_hand: 6, restorations: 198, periods: 4_000 },
    Fullness { derived: 50, by_hand: 6, restorations: 1, periods: 2_040 },
  )

  with_server(() => {
    office = open_office()
    Office { ann, bo, sam, vera, lee, .. } = copy office
    id = office.write_long_histories(size)
    shown = ann.get("/claims/{id}")
    lists = 1 + 2 * size.by_hand + 2 * size.restorations
    expect shown.status() == 200 and shown.body.count(`"through"`) == lists * size.periods
    expect points_on(ann, lee, "2020-01-02") == 0 and points_on(ann, lee, "2020-01-03") == 10

    // All changes load the same rows. Of these, the first sends the most, and the last saves the
    // most.
    expect suspend(bo, id, between("2020-01-01", "2020-01-02")).status() == 200
    veterans = enter(ann, own("disability", vera))
    expect deny(bo, veterans).status() == 200 and appeal(ann, veterans).status() == 200
    expect revise(sam, veterans, since(2026)).status() == 200
  })
}

// ## The database's own rules

test "the database refuses a change to any column of a claim but its status" {
  with_server(() => {
    Office { ann, vera, lee, .. } = open_office_with_four_claims()
    (id, pat) = (enter(ann, derived("spouse", lee, vera)), register(ann, "pat"))
    expect outcome_of("update claim set status = 'pending' where id = {id}") == "saved"

    // Each of these leaves a row that the table's constraints would accept.
    outcomes = [
      outcome_of("update claim set id = 99 where id = {id}"),
      outcome_of("update claim set veteran_id = {pat} where id = {id}"),
      outcome_of("update claim set claimant_id = {pat} where id = {id}"),
      outcome_of("update claim set kind = 'five_point' where id = 4"),
      outcome_of("update claim set relationship = 'parent' where id = {id}"),
      outcome_of("update claim set documents = '[]' where id = {id}"),
      outcome_of("update claim set made_by = (select id from st_member where name = 'cy')"),
      outcome_of("update claim set made_at = made_at - interval '1 microsecond'"),
    ]

    for outcome in outcomes { expect outcome == "only_status_changes" }

    // The rule lists the columns, so a new one has to be added to it, and tried above.
    columns = test_db.rows("select 1 from information_schema.columns where table_name = 'claim'")
    expect columns.size == outcomes.size + 1
  })
}

test "the database refuses to rewrite or remove history" {
  with_server(() => {
    _ = open_office_with_four_claims()
    expect outcome_of("update decision set reasons = 'other'") == "decision_is_final"
    expect outcome_of("update suspension set reasons = 'other'") == "suspension_is_final"
    expect outcome_of("delete from claim where id = 4") == "claim_is_kept"
    expect outcome_of_both(
      "delete from decision where claim_id = 3",
      then: "update claim set status = 'pending' where id = 3",
    ) == "decision_is_kept"
    expect outcome_of_both(
      "delete from suspension",
      then: "update claim set status = 'granted' where id = 1",
    ) == "suspension_is_kept"
    expect outcome_of("truncate suspension") != "saved"
    expect test_db.rows("select id from suspension").size == 1
  })
}

test "the database refuses a decision or a suspension by whoever entered the claim" {
  with_server(() => {
    _ = open_office_with_four_claims()
    dates = "[{since(2024)}]"
    expect decide_directly(4, "ann", "[]", "denied") == "decided_by_another"
    expect decide_directly(4, "ann", dates, "granted") == "decided_by_another"
    expect decide_directly(4, "bo", "[]", "denied") == "saved"
    expect suspend_directly(2, "ann", dates) == "suspended_by_another"
    expect suspend_directly(2, "bo", dates) == "saved"
  })
}

test "the database refuses a status that a claim's history doesn't give" {
  with_server(() => {
    _ = open_office_with_four_claims()
    (statuses, refused) = (["suspended", "granted", "denied", "pending"], "status_follows_lifts")
    for at, right in statuses {
      for status in statuses {
        expect outcome_of("update claim set status = {status} where id = {at + 1}")
          == if status == right { "saved" } else { refused }
      }
    }

    dates = "[{since(2024)}]"
    expect decide_directly(4, "bo", "[]", "pending") == refused
    expect decide_directly(4, "bo", dates, "denied") == refused
    expect decide_directly(4, "bo", dates, "granted") == "saved"
    expect suspend_directly(4, "bo", dates, "granted") == refused
    expect suspend_directly(4, "bo", dates) == "saved"
  })
}

test "the database refuses a grant that leaves a veteran and a spouse in force on one date" {
  with_server(() => {
    Office { ann, bo, vera, lee, .. } = open_office()
    veterans = enter(ann, own("five_point", vera))
    _ = grant(bo, veterans, "{years(2022, 2022)},{since(2030)}")
    _ = suspend(bo, veterans, between("2022-06-01", "2022-06-30"))
    _ = suspend(bo, veterans, between("2022-07-01", "2022-07-31"))

    refused = "decision_keeps_family_apart"
    for (fields, dates, outcome) in [
      (derived("spouse", lee, vera), between("2021-01-01", "2022-01-01"), refused),
      (derived("spouse", lee, vera), between("2022-05-31", "2022-07-31"), refused),
      (derived("spouse", lee, vera), between("2022-06-01", "2022-08-01"), refused),
      (derived("parent", lee, vera), between("2022-12-31", "2022-12-31"), refused),
      (derived("spouse", lee, vera), onward("9999-12-31"), refused),
      (derived("spouse", lee, vera), between("2022-06-01", "2022-07-31"), "saved"),
      (derived("spouse", lee, vera), between("0000-02-29", "2021-12-31"), "saved"),
      (derived("spouse", vera, lee), since(2020), "saved"),

      // These are the veteran's grants, without the suspensions that they should cause.
      (own("disability", vera), between("2022-07-31", "2022-08-31"), refused),
      (own("five_point", vera), between("0000-01-01", "0000-02-29"), refused),
      (own("disability", vera), onward("2022-08-01"), "saved"),
    ] {
      expect decide_directly(enter(ann, fields), "bo", "[{dates}]", "granted") == outcome
    }
  })
}

test "two programs that don't lock the file can't grant a veteran and a spouse at once" {
  with_server(() => {
    Office { ann, vera, lee, .. } = open_office()
    ids = [enter(ann, own("five_point", vera)), enter(ann, derived("spouse", lee, vera))]
    dates = "[{since(2020)}]"
    outcomes = simulate(only: [], () => {
      tasks.map_index(2, i => decide_directly(ids[i], "bo", dates, "granted"))
    })

    expect outcomes.sorted() == ["decision_keeps_family_apart", "saved"]
  })
}

test "the database refuses to rewrite or remove a correction" {
  with_server(() => {
    _ = open_office_with_four_claims()
    expect correct_directly(3, "appealed", "ann", "appealed") == "saved"
    expect outcome_of("update correction set reasons = 'other'") == "correction_is_final"
    expect outcome_of_both(
      "delete from correction",
      then: "update claim set status = 'denied' where id = 3",
    ) == "correction_is_kept"
  })
}

test "the database refuses a ruling by anyone who has had a hand in the claim" {
  with_server(() => {
    Office { cy, .. } = open_office_with_four_claims()
    for name in ["di", "ed", "flo"] { _ = hire(name) }
    expect suspend(cy, 2, since(2030)).status() == 200
    expect correct_directly(2, "appealed", "di", "appealed") == "saved"
    expect correct_directly(2, "revised", "ed", "denied") == "saved"
    expect correct_directly(2, "appealed", "ann", "appealed") == "saved"
    for name in ["ann", "bo", "cy", "di", "ed"] {
      for kind in ["upheld", "revised"] {
        expect correct_directly(2, kind, name, "denied") == "ruled_by_another"
      }
    }

    expect correct_directly(2, "upheld", "flo", "denied") == "saved"
  })
}

test "the database refuses a status that a claim's corrections don't give" {
  with_server(() => {
    _ = open_office_with_four_claims()
    (all, later) = (since(2020), since(2024))
    for (id, kind, dates, right) in [
      (2, "appealed", copy "", "appealed"),
      (2, "upheld", copy "", "granted"),
      (2, "appealed", copy "", "appealed"),
      (2, "revised", copy "", "denied"),
      (1, "restored", copy later, "suspended"),
      (1, "restored", copy all, "granted"),
      (1, "appealed", copy "", "appealed"),
      (1, "restored", copy all, "appealed"),
      (1, "revised", copy later, "granted"),
      (1, "restored", copy later, "granted"),
    ] {
      by = if kind == "appealed" { "ann" } else { "cy" }
      for wrong in ["pending", "granted", "denied", "suspended", "appealed"] {
        if wrong == right { continue }
        expect correct_directly(id, kind, by, wrong, dates) == "status_follows_lifts"
      }

      expect correct_directly(id, kind, by, right, dates) == "saved"
    }

    expect suspend_directly(1, "bo", "[{later}]", "granted") == "status_follows_lifts"
    expect suspend_directly(1, "bo", "[{later}]") == "saved"
  })
}

test "the database refuses a correction that leaves a veteran and a spouse in force on one date" {
  with_server(() => {
    Office { ann, vera, lee, .. } = open_office_with_four_claims()
    parent = enter(ann, derived("parent", lee, vera))
    refused = "correction_keeps_family_apart"
    (early, late) = (years(2020, 2023), since(2024))
    expect correct_directly(1, "restored", "cy", "suspended", late) == refused
    expect correct_directly(1, "revised", "cy", "granted", late) == refused
    expect correct_directly(2, "revised", "cy", "granted", early) == "saved"
    expect correct_directly(1, "restored", "cy", "suspended", onward("2023-12-31")) == refused
    expect correct_directly(1, "restored", "cy", "suspended", late) == "saved"

    // The spouse's dates were once suspended, but they count again.
    expect correct_directly(3, "revised", "cy", "granted", late) == refused
    expect decide_directly(4, "bo", "[{late}]", "granted") == "decision_keeps_family_apart"
    expect decide_directly(parent, "bo", "[{late}]", "granted") == "saved"
  })
}

test "the database refuses a lift of anything but its maker's last suspension, for its dates" {
  with_server(() => {
    Office { ann, bo, cy, .. } = open_office_with_four_claims()
    (first, second, refused) = (years(2021, 2021), years(2023, 2023), "lift_matches_suspension")

    // Bo's grant of claim 2 suspended claim 1. With claim 2 out of the way, only this rule objects.
    expect correct_directly(2, "lifted", "bo", "granted", since(2020)) == refused
    expect correct_directly(2, "revised", "cy", "granted", years(2015, 2019)) == "saved"
    expect correct_directly(1, "lifted", "bo", "granted", since(2020)) == refused

    expect suspend(cy, 2, years(2016, 2016)).status() == 200 and appeal(ann, 2).status() == 200
    expect correct_directly(2, "lifted", "cy", "appealed", years(2016, 2016)) == refused

    expect grant(bo, 4).status() == 200
    for period in [first, second] { expect suspend(cy, 4, period).status() == 200 }
    expect correct_directly(4, "lifted", "bo", "suspended", second) == refused
    expect correct_directly(4, "lifted", "cy", "suspended", since(2023)) == refused
    expect correct_directly(4, "lifted", "cy", "suspended", first) == refused
    expect correct_directly(4, "lifted", "cy", "suspended", second) == "saved"
    for period in [first, second] {
      expect correct_directly(4, "lifted", "cy", "granted", period) == refused
    }
  })
}

test "the database refuses a status that a claim's lifts don't give" {
  with_server(() => {
    _ = open_office_with_four_claims()
    (dates, refused) = (years(2021, 2021), "status_follows_lifts")
    for _ in 0..2 {
      expect suspend_directly(2, "bo", "[{dates}]", "granted") == refused
      expect suspend_directly(2, "bo", "[{dates}]") == "saved"
      expect correct_directly(2, "lifted", "bo", "suspended", dates) == refused
      expect correct_directly(2, "lifted", "bo", "granted", dates) == "saved"
    }

    // The lifts before a revision cancel nothing after it, and a lift only cancels one suspension.
    expect correct_directly(2, "revised", "cy", "granted", since(2020)) == "saved"
    expect suspend_directly(2, "bo", "[{since(2024)}]") == "saved"
    expect suspend_directly(2, "bo", "[{dates}]") == "saved"
    expect correct_directly(2, "lifted", "bo", "granted", dates) == refused
    expect correct_directly(2, "lifted", "bo", "suspended", dates) == "saved"
  })
}

test "the database counts a lifted suspension's dates as in force, on both sides of a family" {
  is_veterans = each(true, false)
  with_server(() => {
    Office { ann, bo, vera, lee, .. } = open_office()
    sides = [own("five_point", vera), derived("spouse", lee, vera)]
    (ours, theirs) = if is_veterans { (sides[0], sides[1]) } else { (sides[1], sides[0]) }
    (id, other, another) = (enter(ann, ours), enter(ann, theirs), enter(ann, theirs))
    (kept, lifted, later) = (years(2021, 2021), years(2022, 2022), years(2023, 2023))
    _ = grant(bo, id)
    for period in [kept, lifted] { _ = suspend(bo, id, period) }
    expect correct_directly(id, "lifted", "bo", "suspended", lifted) == "saved"
    expect suspend_directly(id, "bo", "[{later}]") == "saved"

    expect decide_directly(other, "bo", "[{lifted}]", "granted") == "decision_keeps_family_apart"
    expect decide_directly(other, "bo", "[{kept}]", "granted") == "saved"
    expect decide_directly(another, "bo", "[{later}]", "granted") == "saved"
    expect correct_directly(id, "lifted", "bo", "suspended", later)
      == "correction_keeps_family_apart"
  })
}

// ## What the proofs take from the database

test "suspensions are shown in the order of their ids, wherever their rows are stored" {
  with_server(() => {
    Office { ann, .. } = open_office_with_four_claims()
    for id in [20, 30, 10] {
      expect outcome_of("""
        insert into suspension (id, veteran_id, claim_id, periods, reasons, made_by, made_at)
        select {id}::bigint, veteran_id, claim_id, periods, 'number ' || {id}::bigint, made_by, made_at
        from decision where claim_id = 1
        """)
        == "saved"
    }

    // Postgres now knows that the table is small, and reads it without the index.
    expect outcome_of("analyze suspension") == "saved"
    shown = ann.get("/claims/1")
    expect [3, 4, 5].map(i => shown.text_at("history.{i}.reasons"))
      == ["number 10", "number 20", "number 30"]
  })
}

// Takes the veteran's turn, as a slow change would, and returns the time when it gave that up.
fn hold_turn(veteran: Int) -> Moment {
  with db.Pool = db.new_pool(), db.Db = test_db.of_scene() {
    db.transaction_no_retry(tx => {
      _ = tx.one<Int>("select id from person where id = {veteran} for no key update")
      _ = tasks.sleep(2s)
      Clock.now()
    })
  }
}

test "a change that has to wait for its turn is dated after the wait" {
  with_server(() => {
    Office { ann, bo, vera, lee, .. } = open_office()
    id = enter(ann, derived("spouse", lee, vera))
    times = tasks.map_index(2, i => {
      if i == 0 { return hold_turn(vera) }
      _ = tasks.sleep(1s)
      time.parse(grant(bo, id).text_at("history.1.at")) else panic("not a time")
    })

    expect times[0].ms() <= times[1].ms()
  })
}

// ## Every route

test "without a role, nobody can tell that a person is registered or has a claim" {
  set_time_limit(5m)
  two_worlds.run(with_server, worlds => {
    (admin, ann, rex_id) = (log_in("admin"), hired("ann"), hire("rex"))
    ended = log_in("rex")
    expect revoke(admin, rex_id).status() == 204
    outsiders = [log_in("rex"), ended, anonymous()]
    _ = worlds.secretly(owner: ann, outsiders, () => {
      grant(admin, enter(ann, own("disability", register(ann, "vera"))))
    })

    for outsider in outsiders { _ = lift(outsider, 1) }
    worlds.also_get(["/people?reference=vera", "/claims?kind=disability&status=granted"])
  })
}

fn set_up_office(name: Str) -> Customer {
  (sue, ann, bo) = (hired("{name}-sue", "supervisor"), hired("{name}-ann"), hired("{name}-bo"))
  expect revoke(sue, hire("{name}-rex")).status() == 204
  revoked = log_in("{name}-rex")

  // A code works once, so the search needs one that hasn't been used.
  _ = send_invitation(sue, "{name}-uma")

  (vera, lee) = (register(ann, "{name}-vera"), register(ann, "{name}-lee"))
  _ = grant(bo, enter(ann, derived("spouse", lee, vera)))
  veterans = enter(ann, own("five_point", vera))
  _ = grant(bo, veterans, since(2024))
  _ = suspend(bo, veterans, since(2026))
  denied = enter(ann, own("disability", vera))
  _ = deny(bo, denied)
  _ = appeal(ann, denied, daily_documents(2))
  _ = uphold(sue, denied)
  _ = appeal(ann, denied)
  _ = appeal(ann, veterans)
  _ = revise(sue, veterans, "{years(2022, 2022)},{since(2025)}")
  _ = suspend(bo, veterans, since(2026))
  _ = lift(bo, veterans)
  _ = suspend(bo, veterans, since(2027))
  _ = enter(ann, own("disability", vera))
  _ = enter(ann, derived("parent", lee, vera), document(between("2020-01-01", "2030-01-01")))

  Customer {
    people: [sue, ann, bo, revoked],
    refused: [
      (ann, "/staff/*"),
      (ann, "/claims/:id/uphold"),
      (ann, "/claims/:id/revise"),
      (revoked, "/* except /join /login /logout /password /healthz"),
    ],
  }
}

// This finds each route by itself, including any that's added later.
test "each route refuses those who lack its role" {
  set_time_limit(5m)
  access_test.run(with_server, set_up_office, [:shared("/*")])
}

// Each search takes a minute or two, so all of the library's 128 would be too many for the gate.
type SearchSeed = u8 where it < 4

test "no request breaks a rule or gets a 500" (seed: SearchSeed) {
  set_time_limit(10m)
  request_search.run(with_server, seed, set_up_office)
}
