// Compares the server with a plain model of the staff and their codes.
// After the leaders are appointed, anyone who supervises may take any step, and the service may be
// started with any ADMIN_NAME.
import server/scenarios { TestClient, start }
import /src/access { Role }
import ./helpers/answers { is_refused }
import ./helpers/requests {
  Listed, appoint, id_of, join_as, log_in, revoke, send_invitation, staff_list,
}
import ./helpers/setup { Leaders, admin_settings, appoint_leaders, hired, with_server }

with scenarios

type Choice = Int where 0 <= it < 6
type Newcomer = uma | val | wes
type AdminName = admin | chief | sam | uma
type Position = adjudicator | supervisor

type StaffAction =
  | invite(by: Choice, Newcomer)
  | join(code: Choice)
  | invite_and_join(by: Choice, Newcomer)
  | appoint(by: Choice, whom: Choice, Position)
  | revoke(by: Choice, whom: Choice)
  | restart(AdminName)

type StaffActions = List<StaffAction> where it.size <= 12

// They have a `session` once they've joined.
data Colleague {
  id: Text,
  name: Text,
  role: Role = :unappointed,
  invited_by: Text? = none,
  appointed_by: Text? = none,
  session: TestClient? = none,
}

data HeldCode { text: Text, opens: Int, made_by: Text, works: Bool = true }

data Roster { staff: List<Colleague>, unused: List<HeldCode> = [] }

fn Colleague.client(self) -> TestClient { @session else panic("they haven't joined") }

fn first_roster() -> Roster {
  Leaders { admin, sam, tia } = appoint_leaders()
  id = id_of(admin, "admin")
  var staff: List<Colleague> = [
    Colleague { id, name: "admin", role: :administrator, session: admin },
  ]
  for (name, session) in [("sam", sam), ("tia", tia)] {
    staff.push(Colleague {
      id: id_of(admin, name),
      name,
      role: :supervisor,
      invited_by: id,
      appointed_by: id,
      session,
    })
  }

  Roster { staff }
}

// Both of these count from the newest account, since small choices are drawn most often.
fn Roster.supervising(self, choice: Choice) -> Colleague {
  able = @staff.filter(each => each.role is :supervisor | :administrator).reversed()
  able[choice % able.size]
}

fn Roster.place(self, choice: Choice) -> Int { @staff.size - 1 - choice % @staff.size }

fn Roster.cancel_codes(edit self, is_canceled: fn(HeldCode) -> Bool) {
  for edit code in @unused {
    if is_canceled(code) { code.works = false }
  }
}

fn Roster.invite(edit self, by: Colleague, name: Str) {
  reply = send_invitation(by.client(), name)
  if not @staff.any(each => each.name == name) {
    @staff.push(Colleague { id: reply.text_at("id"), name })
  }

  at = @staff.find_where(each => each.name == name) else panic("they were just added")
  if @staff[at].session is not none {
    expect is_refused(reply, 409, "taken")
    return
  }

  @cancel_codes(code => code.opens == at)
  @unused.push(HeldCode { text: reply.text_at("code"), opens: at, made_by: by.id })
  @staff[at].invited_by = by.id
}

fn Roster.join(edit self, which: Int) {
  code = @unused.remove(which)
  edit invitee = @staff[code.opens]
  reply = join_as(invitee.name, code.text)
  if not code.works {
    expect is_refused(reply, 403, "bad_code")
    return
  }

  expect reply.status() == 204
  invitee.session = log_in(invitee.name)
}

fn Roster.appoint(edit self, by: Colleague, at: Int, role: Role) {
  whom = copy @staff[at]
  reply = appoint(by.client(), whom.id, role.name)
  if whom.session is none {
    expect is_refused(reply, 409, "not_joined")
  } else if whom.invited_by == by.id and by.role != :administrator {
    expect is_refused(reply, 403, "own_invitation")
  } else if whom.role.rank >= by.role.rank {
    expect is_refused(reply, 403, "outranked")
  } else {
    expect reply.status() == 204
    @staff[at].role = role
    @staff[at].appointed_by = by.id
    if role == :adjudicator { @cancel_codes(code => code.made_by == whom.id) }
  }
}

fn Roster.revoke(edit self, by: Colleague, at: Int) {
  reply = revoke(by.client(), @staff[at].id)
  if @staff[at].role.rank >= by.role.rank {
    expect is_refused(reply, 403, "outranked")
    return
  }

  expect reply.status() == 204
  @take_role(at)
}

fn Roster.take_role(edit self, at: Int) {
  id = copy @staff[at].id
  @cancel_codes(code => code.opens == at or code.made_by == id)
  edit whom = @staff[at]
  whom.role = :unappointed
  whom.appointed_by = none
  if whom.session is some(ended) {
    expect ended.get("/claims").status() == 401
    whom.session = log_in(whom.name)
  }
}

fn Roster.restart(edit self, name: Str) {
  start(admin_settings(name))
  if @staff.any(each => each.name == name) { return }

  for at in 0..@staff.size {
    if @staff[at].role == :administrator { @take_role(at) }
  }

  session = log_in(name)
  @staff.push(Colleague { id: id_of(session, name), name, role: :administrator, session })
}

fn Roster.act_beside(edit self, action: StaffAction) {
  match action {
    :invite(by, newcomer) => @invite(@supervising(by), newcomer.name)
    :join(code) => if not @unused.is_empty() { @join(code % @unused.size) }
    :invite_and_join(by, newcomer) => {
      @invite(@supervising(by), newcomer.name)
      if not @unused.is_empty() { @join(@unused.size - 1) }
    }
    :appoint(by, whom, position) => {
      role: Role = if position == :supervisor { :supervisor } else { :adjudicator }
      @appoint(@supervising(by), @place(whom), role)
    }
    :revoke(by, whom) => @revoke(@supervising(by), @place(whom))
    :restart(given) => @restart(given.name)
  }
}

fn Colleague.as_listed(self) -> Listed {
  Listed {
    id: @id,
    name: @name,
    role: @role.name,
    has_joined: @session is not none,
    invited_by: @invited_by,
    appointed_by: @appointed_by,
  }
}

fn run_beside_roster(actions: [StaffAction]) {
  with_server(() => {
    var roster = first_roster()
    for action in actions { roster.act_beside(action) }
    while not roster.unused.is_empty() { roster.join(0) }

    for each in roster.staff {
      session = each.session else continue
      expect session.get("/claims").status() == if each.role == :unappointed { 403 } else { 200 }
    }

    shown = staff_list(roster.supervising(0).client())
    expect shown.sorted_by(each => each.name[..])
      == roster.staff.map(each => each.as_listed()).sorted_by(each => each.name[..])
  })
}

test "the server agrees with a plain list of the staff and their codes" (actions: StaffActions) {
  set_time_limit(5m)
  run_beside_roster(actions)
}

// The drawn steps seldom start the service twice, so this tries every pair of names.
test "after any two starts, only the newest administrator has the role" {
  set_time_limit(2m)
  run_beside_roster([
    each(:invite(0, :val), :invite(0, :uma), :invite_and_join(0, :uma)),
    :restart(each(AdminName.all)),
    :restart(each(AdminName.all)),
  ])
}

test "a code works only while its maker has supervised ever since" {
  set_time_limit(3m)

  // Tia invites Uma, Sam invites Val, and the administrator invites Wes. Until a restart, these
  // choices have the administrator act on Sam, and Tia take over Val's invitation.
  steps: List<StaffAction> = [
    :revoke(5, 4),
    :appoint(5, 4, :adjudicator),
    :appoint(5, 4, :supervisor),
    :invite(0, :val),
    :restart(:chief),
  ]

  run_beside_roster([
    :invite(0, :uma),
    :invite(1, :val),
    :invite(2, :wes),
    each(steps),
    each(steps),
  ])
}

// This doesn't go by the model. Sam takes every step, and keeps every code for himself.
test "whatever one supervisor does alone, no other account gets a role" (actions: StaffActions) {
  set_time_limit(5m)
  with_server(() => {
    sam = hired("sam", "supervisor")
    var codes = List<(Text, Text)>(), joined = List<Text>()
    for action in actions {
      ids = staff_list(sam).reversed().map(each => copy each.id)
      match action {
        :invite(_, newcomer) | :invite_and_join(_, newcomer) => {
          reply = send_invitation(sam, newcomer.name)
          if reply.status() == 201 { codes.push((newcomer.name, reply.text_at("code"))) }
        }
        :appoint(_, whom, position) => _ = appoint(sam, ids[whom % ids.size], position.name)
        :revoke(_, whom) => _ = revoke(sam, ids[whom % ids.size])
        :restart(_) => start([])
        :join(_) => {}
      }

      if action is :join(_) | :invite_and_join(_, _) and codes.pop() is some((name, code)) {
        if join_as(name, code).status() == 204 { joined.push(name) }
      }

      for name in joined { expect log_in(name).get("/claims").status() == 403 }
    }
  })
}
