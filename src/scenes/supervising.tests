// Who may give a role, and what happens when a supervisor or the administrator leaves.
import tasks
import server/scenarios { TestClient, start }
import ./helpers/answers { is_refused }
import ./helpers/bodies { own }
import ./helpers/direct_writes { outcome_of }
import ./helpers/requests {
  appoint, code_for, enter, id_of, join_as, listed, log_in, password_of, register, revoke,
  send_invitation, send_login, staff_list,
}
import ./helpers/setup { Leaders, admin_settings, appoint_leaders, hire, with_server }

with scenarios

// ## Who gives a role

test "a supervisor can't give a role to an account that joined with their code" {
  with_server(() => {
    Leaders { admin, sam, tia } = appoint_leaders()
    (code, uma_id) = (code_for(sam, "uma"), id_of(admin, "uma"))
    expect is_refused(appoint(sam, uma_id, "adjudicator"), 409, "not_joined")
    expect join_as("uma", code).status() == 204
    for role in ["adjudicator", "supervisor"] {
      expect is_refused(appoint(sam, uma_id, role), 403, "own_invitation")
    }

    expect log_in("uma").get("/claims").status() == 403
    expect appoint(tia, uma_id, "adjudicator").status() == 204
    expect listed(sam, "uma").invited_by == id_of(admin, "sam")
    expect listed(sam, "uma").appointed_by == id_of(admin, "tia")

    expect revoke(sam, uma_id).status() == 204
    expect listed(sam, "uma").appointed_by is none
    expect is_refused(appoint(sam, uma_id, "adjudicator"), 403, "own_invitation")

    (his, first) = (listed(sam, "sam"), listed(sam, "admin"))
    expect his.invited_by == first.id and his.appointed_by == first.id
    expect first.invited_by is none and first.appointed_by is none
  })
}

test "the latest invitation is the one that counts" {
  with_server(() => {
    Leaders { admin, sam, tia } = appoint_leaders()
    (from_sam, from_tia) = (code_for(sam, "val"), code_for(tia, "val"))
    expect is_refused(join_as("val", from_sam), 403, "bad_code")
    expect join_as("val", from_tia).status() == 204

    // An invitation that's refused isn't one.
    expect is_refused(send_invitation(sam, "val"), 409, "taken")
    val = listed(admin, "val")
    expect val.invited_by == id_of(admin, "tia")
    expect is_refused(appoint(tia, val.id, "adjudicator"), 403, "own_invitation")
    expect appoint(sam, val.id, "adjudicator").status() == 204
  })
}

test "an account from before inviters were recorded keeps its role, and anyone may appoint it" {
  with_server(() => {
    Leaders { admin, sam, .. } = appoint_leaders()
    expect join_as("uma", code_for(sam, "uma")).status() == 204
    expect outcome_of("delete from sponsors") == "saved"
    expect staff_list(sam).all(each => each.invited_by is none and each.appointed_by is none)

    expect appoint(sam, id_of(admin, "uma"), "adjudicator").status() == 204
    expect listed(sam, "uma").invited_by is none
    expect listed(sam, "uma").appointed_by == id_of(admin, "sam")
  })
}

test "when a second invitation races the join, the inviter is the one whose code was used" {
  with_server(() => {
    Leaders { admin, sam, tia } = appoint_leaders()
    code = code_for(sam, "uma")
    replies = simulate(only: [], () => tasks.map_index(2, i => {
      if i == 0 { join_as("uma", code) } else { send_invitation(tia, "uma") }
    }))

    expect (replies[0].status(), replies[1].status()) is (204, 409) | (403, 201)
    inviter = if replies[0].status() == 204 { "sam" } else { "tia" }
    expect listed(admin, "uma").invited_by == id_of(admin, inviter)
  })
}

// ## A new administrator

fn roles_shown(by: TestClient) -> List<Text> {
  staff_list(by).map(each => "{each.name} {each.role}").sorted()
}

test "a new administrator takes over from the old one, and a start that adds nobody changes nothing" {
  with_server(() => {
    Leaders { admin, sam, .. } = appoint_leaders()
    start(admin_settings("chief"))
    expect admin.get("/claims").status() == 401 and sam.get("/claims").status() == 200
    expect send_login("admin", password_of("admin")).text_at("role") == "unappointed"
    expect log_in("admin").get("/claims").status() == 403

    chief = log_in("chief")
    expected: List<Text> = [
      "admin unappointed",
      "chief administrator",
      "sam supervisor",
      "tia supervisor",
    ]
    expect roles_shown(chief) == expected
    for name in ["admin", "sam", "chief", ""] {
      start(admin_settings(name))
      expect roles_shown(chief) == expected
    }
  })
}

test "a new administrator replaces every earlier one, where an older build left several" {
  with_server(() => {
    Leaders { admin, sam, .. } = appoint_leaders()
    expect outcome_of("update st_member set role = 3 where name = 'sam'") == "saved"
    start([])
    expect listed(admin, "sam").role == "administrator" and sam.get("/claims").status() == 200

    start(admin_settings("chief"))
    expect [admin, sam].all(former => former.get("/claims").status() == 401)
    expect roles_shown(log_in("chief"))
      == ["admin unappointed", "chief administrator", "sam unappointed", "tia supervisor"]
  })
}

test "a former administrator is still named in history, and is no longer exempt" {
  with_server(() => {
    (admin, ann_id) = (log_in("admin"), hire("ann"))
    id = enter(admin, own("five_point", register(admin, "vera")))
    start(admin_settings("chief"))
    chief = log_in("chief")
    expect chief.get("/claims/{id}").text_at("history.0.by_name") == "admin"

    expect appoint(chief, id_of(chief, "admin"), "supervisor").status() == 204
    expect is_refused(appoint(log_in("admin"), ann_id, "supervisor"), 403, "own_invitation")
  })
}

// ## The codes of someone who has left

test "a revoked or demoted supervisor's unused codes stop working, and nobody else's do" {
  with_server(() => {
    Leaders { admin, sam, tia } = appoint_leaders()
    (xias, yans) = (code_for(sam, "xia"), code_for(sam, "yan"))
    (zeds, abes) = (code_for(tia, "zed"), code_for(tia, "abe"))
    expect join_as("xia", xias).status() == 204
    expect appoint(tia, id_of(admin, "xia"), "adjudicator").status() == 204
    xia = log_in("xia")

    expect revoke(admin, id_of(admin, "sam")).status() == 204
    expect appoint(admin, id_of(admin, "sam"), "supervisor").status() == 204
    expect is_refused(join_as("yan", yans), 403, "bad_code")
    expect xia.get("/claims").status() == 200
    expect join_as("zed", zeds).status() == 204

    expect appoint(admin, id_of(admin, "tia"), "adjudicator").status() == 204
    expect is_refused(join_as("abe", abes), 403, "bad_code")
    expect tia.get("/claims").status() == 200 and tia.get("/staff").status() == 403
    expect join_as("yan", code_for(log_in("sam"), "yan")).status() == 204
  })
}

test "a replaced administrator's unused code stops working" {
  with_server(() => {
    code = code_for(log_in("admin"), "wes")
    start(admin_settings("chief"))
    expect is_refused(join_as("wes", code), 403, "bad_code")
  })
}

test "a code whose maker wasn't recorded works until any supervisor stops being one" {
  with_server(() => {
    Leaders { admin, sam, tia } = appoint_leaders()
    (ann_id, umas, vals) = (hire("ann"), code_for(sam, "uma"), code_for(sam, "val"))
    expect outcome_of("delete from sponsors") == "saved"
    wess = code_for(tia, "wes")

    expect revoke(admin, ann_id).status() == 204
    expect appoint(admin, id_of(admin, "sam"), "supervisor").status() == 204
    expect join_as("uma", umas).status() == 204

    expect revoke(admin, id_of(admin, "sam")).status() == 204
    expect is_refused(join_as("val", vals), 403, "bad_code")
    expect join_as("wes", wess).status() == 204
  })
}

test "an invitation that races its maker's revocation or demotion leaves no working code" {
  is_demoted = each(false, true)
  with_server(() => {
    Leaders { admin, sam, tia } = appoint_leaders()
    (sam_id, _) = (id_of(admin, "sam"), code_for(sam, "val"))
    replies = simulate(only: [], () => tasks.map_index(3, i => match i {
      0 => send_invitation(sam, "uma")
      1 => if is_demoted { appoint(admin, sam_id, "adjudicator") } else { revoke(admin, sam_id) }
      else => send_invitation(tia, "val")
    }))

    expect replies[1].status() == 204
    if replies[0].status() == 201 {
      expect is_refused(join_as("uma", replies[0].text_at("code")), 403, "bad_code")
    } else {
      expect replies[0].status() == 401 or (is_demoted and replies[0].status() == 403)
    }

    // Tia's invitation took the place of Sam's, so it stands.
    expect join_as("val", replies[2].text_at("code")).status() == 204
  })
}
