// What the proofs take for granted about how a file is locked, loaded and saved.
import tasks
import time
import server/db
import server/scenarios
import server/test_db
import ./helpers/answers { history }
import ./helpers/bodies { derived, own, since, years }
import ./helpers/direct_writes { outcome_of }
import ./helpers/requests { appeal, enter, grant, log_in, points_on, revise, suspend }
import ./helpers/setup { Office, open_office, open_office_with_four_claims, with_server }

with scenarios

test "a history that was shown once begins every one that's shown later" {
  with_server(() => {
    Office { ann, bo, sam, vera, lee, .. } = open_office()
    id = enter(ann, derived("spouse", lee, vera))
    var before = history(ann.get("/claims/{id}"))

    // The dates are out of order, and so are the names, so that sorting by either would show.
    for step in 0..5 {
      reply = match step {
        0 => grant(bo, id)
        1 => suspend(sam, id, years(2024, 2024))
        2 => grant(bo, enter(ann, own("five_point", vera)), years(2021, 2021))
        3 => suspend(sam, id, since(2026))
        else => suspend(bo, id, since(2020))
      }

      shown = ann.get("/claims/{id}")
      if reply.int_at("id") == id { expect reply.body == shown.body }
      now = history(shown)
      expect now.size == before.size + 1 and now[..before.size] == before
      before = now
    }
  })
}

test "suspensions are shown in the order of their ids, wherever their rows are stored" {
  with_server(() => {
    Office { ann, .. } = open_office_with_four_claims()
    for id in [20, 30, 10] {
      expect outcome_of("""
        insert into suspension (id, veteran_id, claim_id, periods, reasons, made_by, made_at)
        select {id}::bigint, veteran_id, claim_id, periods, 'number ' || {id}::bigint, made_by, made_at
        from decision where claim_id = 1
        """)
        == "saved"
    }

    // Postgres now knows that the table is small, and reads it without the index.
    expect outcome_of("analyze suspension") == "saved"
    shown = ann.get("/claims/1")
    expect [3, 4, 5].map(i => shown.text_at("history.{i}.reasons"))
      == ["number 10", "number 20", "number 30"]
  })
}

// Takes the veteran's turn, as a slow change would, and returns the time when it gave that up.
fn hold_turn(veteran: Int) -> Moment {
  with db.Pool = db.new_pool(), db.Db = test_db.of_scene() {
    db.transaction_no_retry(tx => {
      _ = tx.one<Int>("select id from person where id = {veteran} for no key update")
      _ = tasks.sleep(2s)
      Clock.now()
    })
  }
}

test "a change that has to wait for its turn is dated after the wait" {
  with_server(() => {
    Office { ann, bo, vera, lee, .. } = open_office()
    id = enter(ann, derived("spouse", lee, vera))
    times = tasks.map_index(2, i => {
      if i == 0 { return hold_turn(vera) }
      _ = tasks.sleep(1s)
      time.parse(grant(bo, id).text_at("history.1.at")) else panic("not a time")
    })

    expect times[0].ms() <= times[1].ms()
  })
}

test "changes and points don't read what a restoration has superseded" {
  with_server(() => {
    office = open_office()
    Office { ann, vera, lee, .. } = copy office
    _ = office.granted(derived("spouse", lee, vera), since(2020))
    id = office.granted(own("five_point", vera), since(2021))
    office.appeal_and_revise(id, since(2023))

    // This stands for the millions of periods that slow/fullest_appeals.py makes.
    expect outcome_of("""
      insert into suspension (id, veteran_id, claim_id, periods, reasons, caused_by, made_by, made_at)
      select 0, veteran_id, claim_id, '"unreadable"', reasons, caused_by, made_by, made_at
      from suspension
      """)
      == "saved"

    expect points_on(ann, lee, "2022-12-31") == 10 and points_on(ann, lee, "2023-01-01") == 0
    expect appeal(ann, id).status() == 200 and revise(log_in("admin"), id).status() == 200
    expect points_on(ann, lee, "2023-01-01") == 10
  })
}
