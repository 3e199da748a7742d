// Who is calling, and what their role lets them do.
import json { Json }
import sql
import server/auth
import server/http
import server/members
import server/members_sql
import server/row_ids
import server/tables
import server/verbs { Caller }

// Each role includes those above it here. The rank is what's saved, so it can't change its meaning.
pub table Role  | rank: Int {
  unappointed   | 0
  adjudicator   | 1
  supervisor    | 2
  administrator | 3
}

pub Role is Json

// The first parameter of a handler that works on people or claims.
pub type Adjudicator = verbs.HasRole<Text, 1>

// The first parameter of a handler that rules on an appeal: a supervisor or the administrator.
pub check Reviewer { pub as_adjudicator: Adjudicator }

pub Reviewer is Caller<Text> {
  checks = ["supervisor"]
  role = Role.supervisor.rank
  never_refuses = true
  fn admit(take by: http.SignedIn<Text>, given: (), edit tx: verbs.NoDatabase) -> Reviewer {
    Reviewer { as_adjudicator: Adjudicator.admit(by, given, edit tx) }
  }
}

// The first parameter of a handler that works on accounts.
pub type Supervisor = http.Staff<Text>

// A session lasts a long working day.
pub const accounts: members_sql.Accounts = members_sql.Accounts {
  options: members.Options { lifetime: 12h },
}

pub fn sign_in(request: http.SignInRequest) -> auth.SignIn<Text> {
  members_sql.identify_caller(request, accounts)
}

// ## Tables
// The whole office shares them, but a statement can only name one for an adjudicator.

pub type People {}
People is tables.Shared { name = "person" }

pub People is row_ids.Table {
  Key = Int
  fn column() -> row_ids.Column { People.whole().ids_in("id") }
}

pub fn people(_: Adjudicator) -> sql.Writable<People, sql.Everyone> { People.rows() }

pub type Claims {}
Claims is tables.Shared { name = "claim" }

pub fn claims(_: Adjudicator) -> sql.Rows<Claims> { Claims.rows().read_only() }

pub type Decisions {}
Decisions is tables.Shared { name = "decision" }

pub fn decisions(_: Adjudicator) -> sql.Rows<Decisions> { Decisions.rows().read_only() }

pub type Suspensions {}
Suspensions is tables.Shared { name = "suspension" }

pub fn suspensions(_: Adjudicator) -> sql.Writable<Suspensions, sql.Everyone> { Suspensions.rows() }

pub type Corrections {}
Corrections is tables.Shared { name = "correction" }

pub fn corrections(_: Adjudicator) -> sql.Writable<Corrections, sql.Everyone> { Corrections.rows() }
