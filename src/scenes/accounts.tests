// Invitations, sessions, and revoking a role.
import tasks
import server/scenarios { as_user, day, move_clock }
import ./helpers/answers { is_refused }
import ./helpers/bodies { own }
import ./helpers/direct_writes { outcome_of }
import ./helpers/requests {
  appoint, code_for, enter, grant, join_as, log_in, password_of, register, revoke, send_claim,
  send_invitation, send_join, send_login, send_person,
}
import ./helpers/setup { hire, hired, with_server }

with scenarios

test "an invitation works once, and gives no role" {
  with_server(() => {
    sue = hired("sue", "supervisor")
    invited = send_invitation(sue, "ann")
    expect join_as("ann", "a guess").status() == 403
    expect join_as("ann", invited.text_at("code")).status() == 204
    expect send_join(invited.text_at("code"), "some other password").status() == 403
    expect send_invitation(sue, "ann").status() == 409

    ann = log_in("ann")
    expect send_person(ann, "vera").status() == 403
    expect appoint(log_in("admin"), invited.text_at("id"), "adjudicator").status() == 204
    expect send_person(ann, "vera").status() == 201

    listed = sue.get("/staff")
    expect listed.int_at("items.size") == 3
    expect listed.contains(`"name":"ann","role":"adjudicator","has_joined":true`)
  })
}

test "a code that a revoked supervisor kept opens no account" {
  with_server(() => {
    (admin, sue_id) = (log_in("admin"), hire("sue", "supervisor"))
    uma_id = send_invitation(admin, "uma").text_at("id")

    // Uma hasn't joined yet, so inviting her again gives Sue a code for her account.
    code = code_for(log_in("sue"), "uma")
    expect revoke(admin, sue_id).status() == 204
    appointed = appoint(admin, uma_id, "adjudicator")

    expect is_refused(join_as("uma", code), 403, "bad_code")
    expect send_login("uma", password_of("uma")).status() == 401
    expect is_refused(appointed, 409, "not_joined")
  })
}

test "revoking a role ends all of that adjudicator's sessions, and nobody else's" {
  with_server(() => {
    (sue, bo, id) = (hired("sue", "supervisor"), hired("bo"), hire("ann"))
    sessions = [log_in("ann"), log_in("ann")]
    expect revoke(sue, id).status() == 204
    expect sessions.all(ann => send_person(ann, "vera").status() == 401)
    expect send_person(log_in("ann"), "vera").status() == 403
    expect send_person(bo, "vera").status() == 201

    // Giving the role back doesn't bring the sessions back.
    expect appoint(sue, id, "adjudicator").status() == 204
    expect sessions.all(ann => send_person(ann, "lee").status() == 401)
  })
}

test "only someone of a higher role revokes a supervisor" {
  with_server(() => {
    (ann, sid, id) = (hired("ann"), hired("sid", "supervisor"), hire("sue", "supervisor"))
    expect revoke(ann, id).status() == 403
    expect revoke(sid, id).status() == 403
    expect appoint(sid, id, "adjudicator").status() == 403

    admin = log_in("admin")
    expect appoint(admin, id, "administrator").status() == 400
    expect appoint(admin, id, "unappointed").status() == 400
    expect revoke(admin, "nobody").status() == 404
    expect revoke(admin, id).status() == 204
  })
}

test "a session ends at logout, at a new password, and after twelve hours" {
  with_server(() => {
    (first, second, third) = (hired("ann"), log_in("ann"), log_in("ann"))
    expect first.post("/logout", "").status() == 204
    expect send_person(first, "vera").status() == 401

    change = `{"old_password":"the password of ann","password":"a better password"}`
    fourth = as_user("ann").with_login(second.post("/password", change))
    expect send_person(third, "vera").status() == 401
    expect send_person(fourth, "vera").status() == 201

    move_clock(12h - 1m)
    expect fourth.get("/people").status() == 200
    move_clock(2m)
    expect send_person(fourth, "lee").status() == 401
  })
}

test "someone with no role can change their password and sign out" {
  with_server(() => {
    expect join_as("uma", code_for(log_in("admin"), "uma")).status() == 204
    first = log_in("uma")
    expect first.get("/claims").status() == 403

    change = `{"old_password":"the password of uma","password":"a better password"}`
    second = as_user("uma").with_login(first.post("/password", change))
    expect first.post("/logout", "").status() == 401
    expect second.get("/claims").status() == 403
    expect second.post("/logout", "").status() == 204
    expect second.get("/claims").status() == 401
  })
}

test "an invitation lasts a week" {
  with_server(() => {
    admin = log_in("admin")
    (first, second) = (send_invitation(admin, "ann"), send_invitation(admin, "bo"))
    move_clock(day * 7 - 1m)
    expect join_as("ann", first.text_at("code")).status() == 204
    move_clock(2m)
    expect join_as("bo", second.text_at("code")).status() == 403
  })
}

test "a retried appointment doesn't undo a revocation" {
  with_server(() => {
    (admin, id) = (log_in("admin"), hire("ann"))
    retrying = admin.with_header("idempotency-key", "k")
    expect appoint(retrying, id, "supervisor").status() == 204
    expect revoke(admin, id).status() == 204
    expect appoint(retrying, id, "supervisor").status() == 204
    expect log_in("ann").get("/claims").status() == 403
    expect appoint(admin, "nobody", "adjudicator").status() == 404
  })
}

// `appoint_directly` stands for any other writer, such as an older build.
type StaffStep = invite | appoint | appoint_directly | revoke

// Returns whether the code worked.
fn join_without_access(code: Str, name: Str) -> Bool {
  reply = join_as(name, code)
  if reply.status() != 204 {
    expect is_refused(reply, 403, "bad_code") or is_refused(reply, 409, "has_role")
    expect send_login(name, password_of(name)).status() == 401
    return false
  }

  joined = log_in(name)
  expect joined.get("/claims").status() == 403 and joined.get("/staff").status() == 403
  true
}

test "whatever was done to an invited account, its code gives no access" {
  set_time_limit(2m)
  steps = [each(StaffStep.all), each(StaffStep.all), each(StaffStep.all)]
  with_server(() => {
    admin = log_in("admin")
    invited = send_invitation(admin, "uma")
    id = invited.text_at("id")
    var code = invited.text_at("code")
    for step in steps {
      match step {
        :invite => code = code_for(admin, "uma")
        :appoint => _ = appoint(admin, id, "supervisor")
        :appoint_directly => {
          expect outcome_of("update st_member set role = 1 where id = {id}") == "saved"
        }
        :revoke => { expect revoke(admin, id).status() == 204 }
      }
    }

    // If the code is refused, there's still a way to bring her in.
    if not join_without_access(code, "uma") {
      expect revoke(admin, id).status() == 204
      expect join_without_access(code_for(admin, "uma"), "uma")
    }

    expect appoint(admin, id, "adjudicator").status() == 204
    expect log_in("uma").get("/claims").status() == 200
  })
}

test "a decision that races a revocation is saved whole or not at all" {
  with_server(() => {
    (admin, bo_id) = (log_in("admin"), hire("bo"))
    (bo, id) = (log_in("bo"), enter(admin, own("five_point", register(admin, "vera"))))
    statuses = simulate(only: [], () => tasks.map_index(2, i => {
      if i == 0 { grant(bo, id).status() } else { revoke(admin, bo_id).status() }
    }))

    expect statuses[1] == 204 and bo.get("/claims").status() == 401
    outcome = (statuses[0], admin.get("/claims/{id}").text_at("status"))
    expect outcome is (200, "granted") | (401, "pending")
  })
}

test "a repeated request isn't shown its first reply once the role is revoked" {
  with_server(() => {
    (admin, ann_id) = (log_in("admin"), hire("ann"))
    (ann, fields) = (log_in("ann"), own("disability", register(admin, "vera")))
    expect send_claim(ann.with_header("idempotency-key", "k"), fields).status() == 201
    expect revoke(admin, ann_id).status() == 204

    expect send_claim(ann.with_header("idempotency-key", "k"), fields).status() == 401
    expect send_claim(log_in("ann").with_header("idempotency-key", "k"), fields).status() == 403
  })
}
