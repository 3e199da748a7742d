// The limits on what can be recorded, and reading files that are at those limits.
import json
import tasks
import server/scenarios
import ./helpers/answers { is_refused }
import ./helpers/bodies {
  between, daily_documents, derived, discharge_paper, onward, own, since, single_days, years,
}
import ./helpers/direct_writes { outcome_of_both }
import ./helpers/requests {
  appeal, deny, enter, grant, points_on, register, revise, send_claim, send_person, suspend,
}
import ./helpers/setup { Office, open_office, with_server }

with scenarios

// ## The limits

test "a name, a title and a location take 200 characters, a reference 64 and reasons 2,000" {
  with_server(() => {
    Office { ann, bo, vera, .. } = open_office()
    for (extra, status) in [(1, 400), (0, 201)] {
      line = "é".repeat(200 + extra)
      person = json.object().put("reference", "A-1").put("name", line).finish()
      expect ann.post("/people", person).status() == status
      expect send_person(ann, "a".repeat(64 + extra)).status() == status
      for text in ["DD-214", "box 7"] {
        paper = discharge_paper.replace(text, line)
        expect send_claim(ann, own("five_point", vera), paper).status() == status
      }
    }

    (id, longest) = (enter(ann, own("five_point", vera)), "é".repeat(2_000))
    expect bo.post("/claims/{id}/deny", "\{\"reasons\":\"{longest}é\"}").status() == 400
    expect bo.post("/claims/{id}/deny", "\{\"reasons\":\"{longest}\"}").status() == 200
    expect ann.get("/claims/{id}").text_at("history.1.reasons") == longest
  })
}

test "a claim keeps up to 20 documents, and a grant up to 10 periods, as they were given" {
  with_server(() => {
    Office { ann, bo, vera, lee, .. } = open_office()
    fields = derived("parent", lee, vera)
    expect send_claim(ann, fields, daily_documents(21)).status() == 400
    id = enter(ann, fields, daily_documents(20))
    expect grant(bo, id, single_days(11).join(",")).status() == 400
    expect grant(bo, id, single_days(10).join(",")).status() == 200

    shown = ann.get("/claims/{id}")
    expect shown.text_at("relationship") == "parent"
    expect shown.json_at("documents") == "[{daily_documents(20)}]"
    expect shown.json_at("history.1.periods") == "[{single_days(10).join(",")}]"
  })
}

test "an eleventh suspension by hand is refused, unless it ends the grant" {
  with_server(() => {
    Office { ann, bo, vera, .. } = open_office()
    id = enter(ann, own("five_point", vera))
    _ = grant(bo, id)
    for period in single_days(10) { expect suspend(bo, id, period).status() == 200 }
    expect is_refused(suspend(bo, id, onward("2020-01-12")), 409, "too_many_suspensions")
    expect suspend(bo, id, onward("2020-01-11")).json_at("in_force") == "[]"
  })
}

test "a full file takes no more claims, and its first and last both count" {
  set_time_limit(2m)
  with_server(() => {
    Office { ann, bo, vera, lee, .. } = open_office()
    ids = List.filled_by(99, _ => enter(ann, own("five_point", vera)))
    spouse = enter(ann, derived("spouse", lee, vera))
    expect is_refused(send_claim(ann, own("disability", vera)), 409, "file_full")

    _ = grant(bo, spouse)
    for (id, date) in [(ids[0], "2021-01-01"), (ids[98], "2022-01-01")] {
      expect points_on(ann, vera, date) == 0 and points_on(ann, lee, date) == 10
      _ = grant(bo, id, between(date, date))
      expect points_on(ann, vera, date) == 5 and points_on(ann, lee, date) == 0
    }
  })
}

test "derived claims take at most 50 places, so the veteran can still claim" {
  set_time_limit(2m)
  with_server(() => {
    Office { ann, bo, vera, lee, .. } = open_office()
    for _ in 0..49 { _ = deny(bo, enter(ann, derived("parent", lee, vera))) }
    expect grant(bo, enter(ann, derived("spouse", lee, vera))).status() == 200
    refused = send_claim(ann, derived("spouse", lee, vera))
    expect is_refused(refused, 409, "file_full") and refused.contains("50 derived claims")

    expect grant(bo, enter(ann, own("five_point", vera)), since(2022)).status() == 200
    expect points_on(ann, vera, "2022-01-01") == 5 and points_on(ann, lee, "2022-01-01") == 0
    for _ in 0..49 {
      expect send_claim(ann, own("disability", vera)).status() == 201
    }

    full = send_claim(ann, own("disability", vera))
    expect is_refused(full, 409, "file_full") and full.contains("100 claims")
  })
}

test "a veteran's own claims may take more than half of the file" {
  set_time_limit(2m)
  with_server(() => {
    Office { ann, vera, lee, .. } = open_office()
    for _ in 0..70 { _ = enter(ann, own("five_point", vera)) }
    for _ in 0..30 { _ = enter(ann, derived("spouse", lee, vera)) }
    full = send_claim(ann, derived("spouse", lee, vera))
    expect is_refused(full, 409, "file_full") and full.contains("100 claims")
  })
}

test "two derived claims that race for the last place don't both get it" {
  set_time_limit(2m)
  with_server(() => {
    Office { ann, bo, vera, lee, .. } = open_office()
    fields = derived("spouse", lee, vera)
    for _ in 0..49 { _ = enter(ann, fields) }
    statuses = tasks.map_index(2, i => send_claim([ann, bo][i], fields).status())
    expect statuses.sorted() == [201, 409]
  })
}

// ## The fullest files

test "someone's points can be read, however broken up their grants are" {
  set_time_limit(5m)
  with_server(() => {
    Office { ann, bo, lee, .. } = open_office()
    for n in 0..3 {
      veteran = register(ann, "veteran-{n}")
      for _ in 0..34 { _ = grant(bo, enter(ann, derived("parent", lee, veteran))) }
    }

    // Each claim loses every other day, 660 times, as it would to 66 grants of its veteran's.
    expect outcome_of_both(
      """
        insert into suspension (veteran_id, claim_id, periods, reasons, made_by, made_at)
        select veteran_id, claim_id, lost.periods, 'why', made_by, made_at
        from decision, (
          select jsonb_agg(jsonb_build_object('from', date, 'through', date) order by n) as periods
          from (select n, date '2020-01-02' + 2 * n as date from generate_series(0, 659) n) dates
          group by n / 10 order by n / 10) lost
        """,
      then: "update claim set status = 'suspended'",
    ) == "saved"

    expect points_on(ann, lee, "2020-01-02") == 0 and points_on(ann, lee, "2020-01-03") == 10
  })
}

// Each of the `derived` claims was suspended `by_hand` so many times, and then lost and regained
// its dates in so many `restorations`. Every list of dates in those entries has so many `periods`.
data Fullness { derived: Int, by_hand: Int, restorations: Int, periods: Int }

// Writes histories of that size straight to the database, since slow/fullest_appeals.py takes
// minutes. Lee is left with every other day from 2020-01-01. Returns the first of her claims.
fn Office.write_long_histories(self, size: Fullness) -> Int {
  veterans = @granted(own("five_point", @vera), years(2015, 2015))
  ids = List.filled_by(size.derived, _ => @granted(derived("spouse", @lee, @vera), since(2020)))
  expect outcome_of_both(
    """
      with dates as (
        select jsonb_agg(period order by n) filter (where n % 2 = 0) as even,
          jsonb_agg(period order by n) filter (where n % 2 = 1) as odd
        from generate_series(0, 2 * {size.periods}::int - 1) n,
          jsonb_build_object('from', date '2020-01-01' + n, 'through', date '2020-01-01' + n) period),
      spouses as (select * from decision where claim_id <> {veterans}),
      by_hand as (
        insert into suspension (id, veteran_id, claim_id, periods, forfeited, reasons, made_by, made_at)
        select 1000 * claim_id - n, veteran_id, claim_id, even, odd, 'why', made_by, made_at
        from spouses, dates, generate_series(1, {size.by_hand}::int) n),
      caused as (
        insert into suspension (id, veteran_id, claim_id, periods, caused_by, reasons, made_by, made_at)
        select 1000 * claim_id + 2 * n, veteran_id, claim_id, even, {veterans}, 'why', made_by, made_at
        from spouses, dates, generate_series(1, {size.restorations}::int) n),
      restored as (
        insert into correction (id, veteran_id, claim_id, kind, periods, in_force, still_lost,
          caused_by, reasons, made_by, made_at)
        select 1000 * claim_id + 2 * n + 1, veteran_id, claim_id, 'restored', even, even, odd,
          {veterans}, 'why', made_by, made_at
        from spouses, dates, generate_series(1, {size.restorations}::int) n)
      update claim set status = 'suspended' where kind = 'derived'
      """,
    then: "select setval('suspension_id_seq', 1000000)",
  ) == "saved"
  ids[0]
}

test "a history of over 575,000 periods can be read" {
  set_time_limit(5m)
  with_server(() => {
    office = open_office()
    id = office.write_long_histories(Fullness {
      derived: 1,
      by_hand: 2,
      restorations: 146,
      periods: 1_951,
    })

    expect office.ann.get("/claims/{id}").status() == 200
  })
}

test "a spouse's points can be read from a file whose derived claims are all broken up" {
  set_time_limit(5m)
  (derived, periods) = each((33, 1_311), (50, 971))
  with_server(() => {
    office = open_office()
    _ = office.write_long_histories(Fullness { derived, by_hand: 2, restorations: 1, periods })
    expect points_on(office.ann, office.lee, "2020-01-03") == 10
  })
}

// These sizes are about the most that the limits allow. A list gains up to 40 periods from its own
// claim and from each of the veteran's: 10 from a grant, 20 from revisions and 10 from suspensions.
// Each of the veteran's claims can bring about two restorations. The first file has the longest
// history, and the second has the most for a change or a question about points to load.
test "every route answers in full, however full the file is" {
  set_time_limit(10m)
  size = each(
    Fullness { derived: 1, by_hand: 6, restorations: 198, periods: 4_000 },
    Fullness { derived: 50, by_hand: 6, restorations: 1, periods: 2_040 },
  )

  with_server(() => {
    office = open_office()
    Office { ann, bo, sam, vera, lee, .. } = copy office
    id = office.write_long_histories(size)
    shown = ann.get("/claims/{id}")
    lists = 1 + 2 * size.by_hand + 2 * size.restorations
    expect shown.status() == 200 and shown.body.count(`"through"`) == lists * size.periods
    expect points_on(ann, lee, "2020-01-02") == 0 and points_on(ann, lee, "2020-01-03") == 10

    // All changes load the same rows. Of these, the first sends the most, and the last saves the
    // most.
    expect suspend(bo, id, between("2020-01-01", "2020-01-02")).status() == 200
    veterans = enter(ann, own("disability", vera))
    expect deny(bo, veterans).status() == 200 and appeal(ann, veterans).status() == 200
    expect revise(sam, veterans, since(2026)).status() == 200
  })
}
