// Inviting people, and giving and taking their roles. It records who invited and appointed each.
import error
import json { Json }
import sql { Row }
import client/new_token { NewToken }
import server/db { Tx }
import server/members
import server/password_reset
import ./access { Role, Supervisor, accounts }

// Who made an account's latest invitation, and who last gave it the role that it has. Each is none
// if nobody did, or if that was before these were recorded.
pub data Sponsors is Json, Row { invited_by: Text? = none, appointed_by: Text? = none }

data SponsorsRow is Row { member_id: Text, value: Sponsors }

// An account for which nothing was recorded is left out.
pub fn sponsors_of(_: Supervisor, ids: [Text]) -> Map<Text, Sponsors> {
  rows = db.all<SponsorsRow>("select * from sponsors where member_id = any({ids})")
  Map.of(rows, row => (row.member_id, row.value))
}

// This replaces any earlier code, and fails once they've joined. So `invited_by` ends up as the
// maker of the code that they joined with.
pub fn invite(me: Supervisor, edit tx: Tx, name: Str, code: NewToken) -> members.Member {
  member = password_reset.invite_by_hand(edit tx, name, code, members.as_staff(me), accounts)
  tx.execute("""
    insert into sponsors (member_id, invited_by) values ({member.id}, {me.id})
    on conflict (member_id) do update set invited_by = excluded.invited_by
    """)
  member
}

// The account has to have joined.
pub fn appoint(me: Supervisor, edit tx: Tx, id: Str, role: Role) {
  // Whoever made its code may have used it themselves. The administrator is trusted not to have,
  // since a new office has nobody else.
  recorded = tx.one<Sponsors>("select * from sponsors where member_id = {id}") else Sponsors {}
  if recorded.invited_by == me.id and me.role != Role.administrator.rank {
    fail error.forbidden("they joined with your invitation", code: "own_invitation")
  }

  set_role(edit tx, id, role, me.id, members.as_staff(me))
}

pub fn revoke(me: Supervisor, edit tx: Tx, id: Str) { take_role(edit tx, id, members.as_staff(me)) }

// Adds the administrator whom the settings name, if that's a new name, in place of any earlier one.
pub fn add_administrator() {
  members.add_admin_from_env_with(
    "ADMIN_NAME",
    "ADMIN_PASSWORD",
    accounts,
    role: Role.administrator.rank,
    (tx, new) => {
      // Copies that start at once take turns here, or neither would see the other's administrator.
      tx.execute("select pg_advisory_xact_lock(hashtext('add_administrator'))")
      for id in administrators(edit tx) {
        if id != new.id { take_role(edit tx, id, members.allowed_by_app()) }
      }
    },
  )
}

fn take_role(edit tx: Tx, id: Str, permission: members.Permission) {
  set_role(edit tx, id, :unappointed, none, permission)
  members.end_sessions(edit tx, id, permission, accounts)
}

// The one way that a role changes.
fn set_role(edit tx: Tx, id: Str, role: Role, appointed_by: Str?, permission: members.Permission) {
  was = lock_rank(edit tx, id)
  members.set_role(edit tx, id, role.rank, permission, accounts)
  if role.rank < Role.supervisor.rank <= was { cancel_codes(edit tx, id) }
  tx.execute("""
    insert into sponsors (member_id, appointed_by) values ({id}, {appointed_by})
    on conflict (member_id) do update set appointed_by = excluded.appointed_by
    """)
}

// ## The library's tables
// It has no way to look up a member inside a change, or to cancel many codes at once.

// Fails with 404 if there's no such account.
fn lock_rank(edit tx: Tx, id: Str) -> Int {
  error.found(
    tx.one<Int>(db.unchecked("select role from st_member where id = {id} for no key update"))
  )
}

fn administrators(edit tx: Tx) -> List<Text> {
  tx.all<Text>(db.unchecked("select id from st_member where role = {Role.administrator.rank}"))
}

// Cancels each unused code that this account may have made, so also any whose maker wasn't
// recorded. It's one statement, so that nobody can make their own revocation time out by inviting
// thousands.
fn cancel_codes(edit tx: Tx, maker: Str) {
  tx.execute(db.unchecked("""
    delete from st_reset_code code where not exists (
      select 1 from sponsors where sponsors.member_id = code.member_id and invited_by <> {maker})
    """))
}
