// Writing straight to the database, as another program might.
import sql
import server/db
import server/test_db

// Runs both in one transaction. Returns "saved", or the name of the rule that refused it, so that
// a mistake in a statement can't pass for a refusal.
pub fn outcome_of_both(first: sql.Statement, then: sql.Statement) -> Text {
  with db.Pool = db.new_pool(), db.Db = test_db.of_scene() {
    db.transaction(tx => {
      tx.execute(first)
      tx.execute(then)
    }) catch e {
      detail: Text = "{e.detail()}"
      return detail.trim_prefix("it broke the rule ")
    }
  }

  "saved"
}

pub fn outcome_of(statement: sql.Statement) -> Text { outcome_of_both(statement, then: "select 1") }

// Decides a claim with a plain insert.
pub fn decide_directly(id: Int, by: Str, periods: Str, status: Str) -> Text {
  outcome_of_both(
    """
      insert into decision
      select id, veteran_id, {periods}::text::jsonb, 'why',
        (select id from st_member where name = {by}), now()
      from claim where id = {id}
      """,
    then: "update claim set status = {status} where id = {id}",
  )
}

// Suspends a claim with a plain insert.
pub fn suspend_directly(id: Int, by: Str, periods: Str, status: Str = "suspended") -> Text {
  outcome_of_both(
    """
      insert into suspension (veteran_id, claim_id, periods, reasons, made_by, made_at)
      select veteran_id, id, {periods}::text::jsonb, 'why',
        (select id from st_member where name = {by}), now()
      from claim where id = {id}
      """,
    then: "update claim set status = {status} where id = {id}",
  )
}

// Adds an appeal, a ruling, a restoration or a lift with a plain insert. It gives the `dates`.
pub fn correct_directly(id: Int, kind: Str, by: Str, status: Str, dates: Str = "") -> Text {
  periods = "[{dates}]"
  outcome_of_both(
    """
      insert into correction
        (veteran_id, claim_id, kind, periods, in_force, reasons, caused_by, made_by, made_at)
      select veteran_id, id, {kind}::text, {periods}::text::jsonb, {periods}::text::jsonb, 'why',
        case when {kind}::text = 'restored' then 2 end,
        (select id from st_member where name = {by}), now()
      from claim where id = {id}
      """,
    then: "update claim set status = {status} where id = {id}",
  )
}
