// The accounts of those who work in the office. A supervisor invites someone, who chooses their own
// password, and another then gives them a role.
import error
import format { Flat }
import json { Json }
import server/account { Password }
import server/auth
import server/db { Page, Tx }
import server/http { Anyone, NoLimit, Request, Response, SignedIn }
import server/members
import server/members_sql
import server/password_reset
import server/verbs { Verbs }
import ./access { Role, Supervisor, accounts }
import ./queries { Only }
import ./roles { Sponsors }

pub fn add_routes(edit router: http.Router<Text>) {
  router.with(members.slow, group => {
    group.write("POST /join", join)
    group.write("POST /login", log_in)
    group.write("POST /password", change_password)
  })

  router.write("POST /logout", log_out)
  router.read("GET /staff", list_staff)

  // A code is never stored, so a retry can't be sent the same one. It gets a new one.
  router.change("POST /staff", invite, key: :ignored)
  router.change_after("PUT /staff/:id/role", find_appointee, appoint)
  router.change("DELETE /staff/:id/role", roles.revoke)
}

data Account is Json { id: Text, name: Text, role: Role, has_joined: Bool }

fn account_of(member: members.Member) -> Account {
  role = Role.all.first_where(each => each.rank == member.role) else panic("an unknown rank")
  Account { id: member.id, name: member.name, role, has_joined: not member.invited }
}

fn account_response(status: u16, member: members.Member) -> Response {
  http.json(status, json.encode(account_of(member)))
}

// ## One's own account
// The library limits guesses at a code or a password, so these routes have no limit of their own.

data Joining is Json { code: Text, password: Password }

fn join(_: Anyone<NoLimit>, request: Request, given: Joining) -> Response {
  password_reset.finish(request, given.code, given.password, accounts, (_, member) => {
    // A code gives no role. `appoint` sees to that, but an older build's didn't.
    if member.role != Role.unappointed.rank {
      fail error.conflict(
        "a supervisor has to revoke your role, and invite you again",
        code: "has_role",
      )
    }

    http.empty(204)
  })
}

data Credentials is Json { name: Text, password: Password }

fn log_in(_: Anyone<NoLimit>, request: Request, given: Credentials) -> Response {
  login = members.Login(given.name, given.password)
  members.log_in(request, login, accounts, (_, member) => account_response(200, member))
}

data NewPassword is Json { old_password: Password, password: Password }

fn change_password(me: SignedIn<Text>, request: Request, given: NewPassword) -> Response {
  members.new_password(request, me, given.old_password, given.password, accounts, (_, member) => {
    account_response(200, member)
  })
}

fn log_out(me: SignedIn<Text>, request: Request) -> Response {
  members.log_out(request, me, accounts)
}

// ## Supervising
// `as_staff` only covers accounts whose role is below the caller's.

data Paging is http.Query { after: Text = "" }

data ListedAccount is Json { account: Flat<Account>, sponsors: Flat<Sponsors> }

const page_size = 100

fn list_staff(me: Supervisor, _: Only<Paging>, paging: Paging) -> Page<ListedAccount> {
  if not paging.after.is_empty() and not could_be_next(paging.after) {
    fail error.with_field(error.bad_request("has to be the next of an earlier page"), "after")
  }

  page = members_sql.list(paging.after, limit: page_size)
  recorded = roles.sponsors_of(me, page.items.map(member => copy member.id))
  items = page.items.map(member => ListedAccount {
    account: Flat(account_of(member)),
    sponsors: Flat(recorded.get(member.id) else Sponsors {}),
  })

  Page { items, next: page.next }
}

// The library's `next` is the id that ends a full page, if there are more, but it would start after
// any text. Accounts are never removed, so a `next` that was once given always passes this test.
fn could_be_next(after: Str) -> Bool {
  found = db.one<Int>("""
    select count(*) from {members_sql.member_names()}
    having bool_or(id = {after}) and bool_or(id > {after})
      and count(*) filter (where id <= {after}) >= {page_size}
    """)
  found is not none
}

data Invitation is Json { name: Text }

fn invite(me: Supervisor, edit tx: Tx, given: Invitation) -> Response {
  code = auth.new_token()
  member = roles.invite(me, edit tx, given.name, code)
  account_response(201, member).with_token("code", code)
}

// An administrator only comes from the server's settings.
table AppointedRole | role: Role {
  adjudicator       | :adjudicator
  supervisor        | :supervisor
}

data Appointment is Json { role: AppointedRole }

// Someone who has joined, which can't be undone, and the role that they're to have.
data Appointee { id: Text, role: Role }

// Until they've joined, a role would go to whoever holds their code.
fn find_appointee(
  _: Supervisor,
  take _key: http.CallKey,
  id: Str,
  given: Appointment,
) -> Appointee {
  member = error.found(members_sql.get(id))
  if member.invited {
    fail error.conflict("they haven't joined yet", code: "not_joined")
  }

  Appointee { id: member.id, role: given.role.role }
}

fn appoint(me: Supervisor, edit tx: Tx, appointee: Appointee) {
  roles.appoint(me, edit tx, appointee.id, appointee.role)
}
