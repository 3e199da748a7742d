// Files that an older build left in the database.
import json
import sql
import tasks
import server/db { Schema }
import server/scenarios
import server/test_db
import /src/database
import /src/main
import ./helpers/answers { details, events, is_caused, is_refused }
import ./helpers/bodies { daily_documents, derived, discharge_paper, own, since, years }
import ./helpers/direct_writes { outcome_of, suspend_directly }
import ./helpers/requests {
  appeal, deny, enter, grant, in_force, lift, revise, send_claim, suspend,
}
import ./helpers/setup { Office, admin_settings, hired, open_office, with_server }

with scenarios

// How many of the steps in src/database.stet each older build ran.
table OlderBuild  | steps_run: Int {
  before_appeals  | 23  // those before create_correction
  before_lifts    | 34  // those before allow_lifted
  before_forfeits | 43  // those before add_forfeited
}

// Al and Bo work in the office. Bo's account has no password, so that a test can hire him.
const old_staff: Sql = """
  insert into st_member (id, name, login_name, stamp, login)
  values ('al', 'al', 'al', '', 'password'), ('bo', 'bo', 'bo', '', 'invited')
  """

const old_people: Sql =
  "insert into person (reference, name) values ('VERA', 'Vera'), ('LEE', 'Lee')"

// A claim of Vera's, or of her spouse Lee's if it's derived. Al entered it, and Bo did the rest.
// Any periods that it `lost` went to claim 2, before any that were suspended `by_hand`.
data OldClaim is json.Json {
  kind: Text,
  status: Text,
  granted: Text? = none,
  lost: Text? = none,
  by_hand: Text? = none,
}

// The claims' ids count up from 1. It's one statement, since the database's rules only hold once
// all of the rows are there.
fn old_file(claims: List<OldClaim>) -> Sql {
  """
    with given as (
      select * from rows from (jsonb_to_recordset({json.encode(claims)}::text::jsonb)
        as (kind text, status text, granted text, lost text, by_hand text)) with ordinality),
    claims as (
      insert into claim
        (veteran_id, claimant_id, kind, relationship, documents, made_by, made_at, status)
      select 1, case kind when 'derived' then 2 else 1 end, kind,
        case kind when 'derived' then 'spouse' end,
        jsonb_build_array({discharge_paper}::text::jsonb), 'al', now(), status
      from given order by ordinality),
    decisions as (
      insert into decision
      select ordinality, 1, ('[' || granted || ']')::jsonb, 'why', 'bo', now()
      from given where granted is not null)
    insert into suspension (veteran_id, claim_id, periods, reasons, caused_by, made_by, made_at)
    select 1, ordinality, ('[' || taken || ']')::jsonb, 'why', caused_by, 'bo', now()
    from given, lateral (values (lost, 2), (by_hand, null)) suspended (taken, caused_by)
    where taken is not null order by ordinality, caused_by nulls last
    """
}

// Starts the server on a database in which an older build left these claims.
fn with_older_file(build: OlderBuild, claims: List<OldClaim>, scene: fn()) {
  test_db.run(
    main.main,
    database.Migrations.steps[..build.steps_run],
    settings: admin_settings("admin"),
    inserts: [old_staff, old_people, old_file(claims)],
    scene,
  )
}

test "an older build's full file reads as before, and retries and races correct it just once" {
  touching = "{years(2022, 2022)},{since(2023)}"
  var file: List<OldClaim> = [
    OldClaim { kind: "derived", status: "suspended", granted: since(2020), lost: since(2022) },
    OldClaim { kind: "five_point", status: "granted", granted: touching },
  ]

  file.grow_to(100, OldClaim { kind: "five_point", status: "pending" })
  with_older_file(:before_appeals, file, () => {
    (ann, rulers) = (hired("ann"), [hired("sam", "supervisor"), hired("tia", "supervisor")])
    (spouse, veterans) = (ann.get("/claims/1"), ann.get("/claims/2"))
    expect spouse.text_at("status") == "suspended" and events(spouse) == "entered granted suspended"
    expect spouse.json_at("in_force") == "[{years(2020, 2021)}]"
    expect details(spouse, 2) == `"periods":[{"from":"2022-01-01"}],"reasons":"why","caused_by":2}`
    expect veterans.text_at("status") == "granted"
    expect veterans.json_at("in_force") == "[{touching}]"

    expect appeal(ann, 2, daily_documents(6)).status() == 400
    retrying = ann.with_header("idempotency-key", "k")
    (first, second) = (appeal(retrying, 2), appeal(retrying, 2))
    expect first.status() == 200 and second.status() == 200 and second.body == first.body

    replies = tasks.map_index(2, i => revise(rulers[i], 2))
    expect replies.count(reply => reply.status() == 200) == 1
    expect replies.any(reply => is_refused(reply, 409, "no_appeal"))
    expect events(ann.get("/claims/2")) == "entered granted appealed revised"
    restored = ann.get("/claims/1")
    expect events(restored) == "entered granted suspended restored"
    expect is_caused(restored, 3, 2, since(2022))
  })
}

test "an older build's suspension is lifted, and a retry lifts nothing more" {
  file: List<OldClaim> = [
    OldClaim {
      kind: "five_point",
      status: "suspended",
      granted: since(2020),
      by_hand: since(2022),
    },
  ]

  with_older_file(:before_lifts, file, () => {
    bo = hired("bo")
    retrying = bo.with_header("idempotency-key", "k")
    (first, second) = (lift(retrying, 1), lift(retrying, 1))
    expect first.status() == 200 and second.status() == 200 and second.body == first.body
    shown = bo.get("/claims/1")
    expect events(shown) == "entered granted suspended lifted"
    expect shown.text_at("status") == "granted"

    _ = suspend(bo, 1, since(2024))
    expect lift(retrying, 1).body == first.body and in_force(bo, 1) == "[{years(2020, 2023)}]"
  })
}

test "a suspension from before forfeits keeps every earlier loss final, lifted or not" {
  is_lifted = each(false, true)
  lost = years(2021, 2022)
  file: List<OldClaim> = [
    OldClaim {
      kind: "derived",
      status: "suspended",
      granted: since(2020),
      lost,
      by_hand: since(2025),
    },
    OldClaim { kind: "five_point", status: "granted", granted: lost },
  ]

  with_older_file(:before_forfeits, file, () => {
    (bo, sam) = (hired("bo"), hired("sam", "supervisor"))
    expect details(bo.get("/claims/1"), 3) == `"periods":[{"from":"2025-01-01"}],"reasons":"why"}`
    if is_lifted { expect lift(bo, 1).status() == 200 }
    expect is_refused(suspend(bo, 1, years(2021, 2022)), 409, "not_in_force")

    // A newer suspension and its lift don't reopen them.
    expect not suspend(bo, 1, since(2020)).contains("forfeited")
    before = lift(bo, 1)
    expect appeal(bo, 2).status() == 200 and revise(sam, 2).status() == 200
    expect bo.get("/claims/1").body == before.body
    later = if is_lifted { since(2023) } else { years(2023, 2024) }
    expect in_force(bo, 1) == "[{years(2020, 2020)},{later}]"
  })
}

test "an older build's suspension during its appeal stops a revision too" {
  with_server(() => {
    office = open_office()
    id = office.granted(own("five_point", office.vera), since(2018))
    _ = appeal(office.ann, id)
    expect suspend_directly(id, "bo", "[{since(2024)}]", "appealed") == "saved"
    expect is_refused(revise(office.sam, id, since(2015)), 409, "suspended_during_appeal")
  })
}

test "a file that already has over 50 derived claims keeps them, to be decided and suspended" {
  with_server(() => {
    Office { ann, bo, vera, lee, .. } = open_office()
    _ = enter(ann, derived("spouse", lee, vera))
    expect outcome_of("""
      insert into claim
        (veteran_id, claimant_id, kind, relationship, documents, made_by, made_at, status)
      select veteran_id, claimant_id, kind, relationship, documents, made_by, made_at, status
      from claim, generate_series(2, 60)
      """)
      == "saved"

    expect is_refused(send_claim(ann, derived("parent", lee, vera)), 409, "file_full")
    expect deny(bo, 59).status() == 200 and grant(bo, 60).status() == 200
    expect suspend(bo, 60, since(2025)).status() == 200
    expect grant(bo, enter(ann, own("five_point", vera))).status() == 200
    expect in_force(ann, 60) == "[]"
  })
}
