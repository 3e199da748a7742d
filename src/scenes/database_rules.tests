// What the database refuses, whichever program is writing.
import tasks
import server/scenarios
import server/test_db
import ./helpers/bodies { between, derived, onward, own, since, years }
import ./helpers/direct_writes {
  correct_directly, decide_directly, outcome_of, outcome_of_both, suspend_directly,
}
import ./helpers/requests { appeal, enter, grant, register, suspend }
import ./helpers/setup { Office, hire, open_office, open_office_with_four_claims, with_server }

with scenarios

test "the database refuses a change to any column of a claim but its status" {
  with_server(() => {
    Office { ann, vera, lee, .. } = open_office_with_four_claims()
    (id, pat) = (enter(ann, derived("spouse", lee, vera)), register(ann, "pat"))
    expect outcome_of("update claim set status = 'pending' where id = {id}") == "saved"

    // Each of these leaves a row that the table's constraints would accept.
    outcomes = [
      outcome_of("update claim set id = 99 where id = {id}"),
      outcome_of("update claim set veteran_id = {pat} where id = {id}"),
      outcome_of("update claim set claimant_id = {pat} where id = {id}"),
      outcome_of("update claim set kind = 'five_point' where id = 4"),
      outcome_of("update claim set relationship = 'parent' where id = {id}"),
      outcome_of("update claim set documents = '[]' where id = {id}"),
      outcome_of("update claim set made_by = (select id from st_member where name = 'sam')"),
      outcome_of("update claim set made_at = made_at - interval '1 microsecond'"),
    ]

    for outcome in outcomes { expect outcome == "only_status_changes" }

    // The rule lists the columns, so a new one has to be added to it, and tried above.
    columns = test_db.rows("select 1 from information_schema.columns where table_name = 'claim'")
    expect columns.size == outcomes.size + 1
  })
}

test "the database refuses to rewrite or remove history" {
  with_server(() => {
    _ = open_office_with_four_claims()
    expect outcome_of("update decision set reasons = 'other'") == "decision_is_final"
    expect outcome_of("update suspension set reasons = 'other'") == "suspension_is_final"
    expect outcome_of("delete from claim where id = 4") == "claim_is_kept"
    expect outcome_of_both(
      "delete from decision where claim_id = 3",
      then: "update claim set status = 'pending' where id = 3",
    ) == "decision_is_kept"
    expect outcome_of_both(
      "delete from suspension",
      then: "update claim set status = 'granted' where id = 1",
    ) == "suspension_is_kept"
    expect outcome_of("truncate suspension") != "saved"
    expect test_db.rows("select id from suspension").size == 1
  })
}

test "the database refuses a decision or a suspension by whoever entered the claim" {
  with_server(() => {
    _ = open_office_with_four_claims()
    dates = "[{since(2024)}]"
    expect decide_directly(4, "ann", "[]", "denied") == "decided_by_another"
    expect decide_directly(4, "ann", dates, "granted") == "decided_by_another"
    expect decide_directly(4, "bo", "[]", "denied") == "saved"
    expect suspend_directly(2, "ann", dates) == "suspended_by_another"
    expect suspend_directly(2, "bo", dates) == "saved"
  })
}

test "the database refuses a status that a claim's history doesn't give" {
  with_server(() => {
    _ = open_office_with_four_claims()
    (statuses, refused) = (["suspended", "granted", "denied", "pending"], "status_follows_lifts")
    for at, right in statuses {
      for status in statuses {
        expect outcome_of("update claim set status = {status} where id = {at + 1}")
          == if status == right { "saved" } else { refused }
      }
    }

    dates = "[{since(2024)}]"
    expect decide_directly(4, "bo", "[]", "pending") == refused
    expect decide_directly(4, "bo", dates, "denied") == refused
    expect decide_directly(4, "bo", dates, "granted") == "saved"
    expect suspend_directly(4, "bo", dates, "granted") == refused
    expect suspend_directly(4, "bo", dates) == "saved"
  })
}

test "the database refuses a grant that leaves a veteran and a spouse in force on one date" {
  with_server(() => {
    Office { ann, bo, vera, lee, .. } = open_office()
    veterans = enter(ann, own("five_point", vera))
    _ = grant(bo, veterans, "{years(2022, 2022)},{since(2030)}")
    _ = suspend(bo, veterans, between("2022-06-01", "2022-06-30"))
    _ = suspend(bo, veterans, between("2022-07-01", "2022-07-31"))

    refused = "decision_keeps_family_apart"
    for (fields, dates, outcome) in [
      (derived("spouse", lee, vera), between("2021-01-01", "2022-01-01"), refused),
      (derived("spouse", lee, vera), between("2022-05-31", "2022-07-31"), refused),
      (derived("spouse", lee, vera), between("2022-06-01", "2022-08-01"), refused),
      (derived("parent", lee, vera), between("2022-12-31", "2022-12-31"), refused),
      (derived("spouse", lee, vera), onward("9999-12-31"), refused),
      (derived("spouse", lee, vera), between("2022-06-01", "2022-07-31"), "saved"),
      (derived("spouse", lee, vera), between("0000-02-29", "2021-12-31"), "saved"),
      (derived("spouse", vera, lee), since(2020), "saved"),

      // These are the veteran's grants, without the suspensions that they should cause.
      (own("disability", vera), between("2022-07-31", "2022-08-31"), refused),
      (own("five_point", vera), between("0000-01-01", "0000-02-29"), refused),
      (own("disability", vera), onward("2022-08-01"), "saved"),
    ] {
      expect decide_directly(enter(ann, fields), "bo", "[{dates}]", "granted") == outcome
    }
  })
}

test "two programs that don't lock the file can't grant a veteran and a spouse at once" {
  with_server(() => {
    Office { ann, vera, lee, .. } = open_office()
    ids = [enter(ann, own("five_point", vera)), enter(ann, derived("spouse", lee, vera))]
    dates = "[{since(2020)}]"
    outcomes = simulate(only: [], () => {
      tasks.map_index(2, i => decide_directly(ids[i], "bo", dates, "granted"))
    })

    expect outcomes.sorted() == ["decision_keeps_family_apart", "saved"]
  })
}

test "the database refuses to rewrite or remove a correction" {
  with_server(() => {
    _ = open_office_with_four_claims()
    expect correct_directly(3, "appealed", "ann", "appealed") == "saved"
    expect outcome_of("update correction set reasons = 'other'") == "correction_is_final"
    expect outcome_of_both(
      "delete from correction",
      then: "update claim set status = 'denied' where id = 3",
    ) == "correction_is_kept"
  })
}

test "the database refuses a ruling by anyone who has had a hand in the claim" {
  with_server(() => {
    Office { sam, .. } = open_office_with_four_claims()
    for name in ["di", "ed", "flo"] { _ = hire(name) }
    expect suspend(sam, 2, since(2030)).status() == 200
    expect correct_directly(2, "appealed", "di", "appealed") == "saved"
    expect correct_directly(2, "revised", "ed", "denied") == "saved"
    expect correct_directly(2, "appealed", "ann", "appealed") == "saved"
    for name in ["ann", "bo", "sam", "di", "ed"] {
      for kind in ["upheld", "revised"] {
        expect correct_directly(2, kind, name, "denied") == "ruled_by_another"
      }
    }

    expect correct_directly(2, "upheld", "flo", "denied") == "saved"
  })
}

test "the database refuses a status that a claim's corrections don't give" {
  with_server(() => {
    _ = open_office_with_four_claims()
    (all, later) = (since(2020), since(2024))
    for (id, kind, dates, right) in [
      (2, "appealed", copy "", "appealed"),
      (2, "upheld", copy "", "granted"),
      (2, "appealed", copy "", "appealed"),
      (2, "revised", copy "", "denied"),
      (1, "restored", copy later, "suspended"),
      (1, "restored", copy all, "granted"),
      (1, "appealed", copy "", "appealed"),
      (1, "restored", copy all, "appealed"),
      (1, "revised", copy later, "granted"),
      (1, "restored", copy later, "granted"),
    ] {
      by = if kind == "appealed" { "ann" } else { "sam" }
      for wrong in ["pending", "granted", "denied", "suspended", "appealed"] {
        if wrong == right { continue }
        expect correct_directly(id, kind, by, wrong, dates) == "status_follows_lifts"
      }

      expect correct_directly(id, kind, by, right, dates) == "saved"
    }

    expect suspend_directly(1, "bo", "[{later}]", "granted") == "status_follows_lifts"
    expect suspend_directly(1, "bo", "[{later}]") == "saved"
  })
}

test "the database refuses a correction that leaves a veteran and a spouse in force on one date" {
  with_server(() => {
    Office { ann, vera, lee, .. } = open_office_with_four_claims()
    parent = enter(ann, derived("parent", lee, vera))
    refused = "correction_keeps_family_apart"
    (early, late) = (years(2020, 2023), since(2024))
    expect correct_directly(1, "restored", "sam", "suspended", late) == refused
    expect correct_directly(1, "revised", "sam", "granted", late) == refused
    expect correct_directly(2, "revised", "sam", "granted", early) == "saved"
    expect correct_directly(1, "restored", "sam", "suspended", onward("2023-12-31")) == refused
    expect correct_directly(1, "restored", "sam", "suspended", late) == "saved"

    // The spouse's dates were once suspended, but they count again.
    expect correct_directly(3, "revised", "sam", "granted", late) == refused
    expect decide_directly(4, "bo", "[{late}]", "granted") == "decision_keeps_family_apart"
    expect decide_directly(parent, "bo", "[{late}]", "granted") == "saved"
  })
}

test "the database refuses a lift of anything but its maker's last suspension, for its dates" {
  with_server(() => {
    Office { ann, bo, sam, .. } = open_office_with_four_claims()
    (first, second, refused) = (years(2021, 2021), years(2023, 2023), "lift_matches_suspension")

    // Bo's grant of claim 2 suspended claim 1. With claim 2 out of the way, only this rule objects.
    expect correct_directly(2, "lifted", "bo", "granted", since(2020)) == refused
    expect correct_directly(2, "revised", "sam", "granted", years(2015, 2019)) == "saved"
    expect correct_directly(1, "lifted", "bo", "granted", since(2020)) == refused

    expect suspend(sam, 2, years(2016, 2016)).status() == 200 and appeal(ann, 2).status() == 200
    expect correct_directly(2, "lifted", "sam", "appealed", years(2016, 2016)) == refused

    expect grant(bo, 4).status() == 200
    for period in [first, second] { expect suspend(sam, 4, period).status() == 200 }
    expect correct_directly(4, "lifted", "bo", "suspended", second) == refused
    expect correct_directly(4, "lifted", "sam", "suspended", since(2023)) == refused
    expect correct_directly(4, "lifted", "sam", "suspended", first) == refused
    expect correct_directly(4, "lifted", "sam", "suspended", second) == "saved"
    for period in [first, second] {
      expect correct_directly(4, "lifted", "sam", "granted", period) == refused
    }
  })
}

test "the database refuses a status that a claim's lifts don't give" {
  with_server(() => {
    _ = open_office_with_four_claims()
    (dates, refused) = (years(2021, 2021), "status_follows_lifts")
    for _ in 0..2 {
      expect suspend_directly(2, "bo", "[{dates}]", "granted") == refused
      expect suspend_directly(2, "bo", "[{dates}]") == "saved"
      expect correct_directly(2, "lifted", "bo", "suspended", dates) == refused
      expect correct_directly(2, "lifted", "bo", "granted", dates) == "saved"
    }

    // The lifts before a revision cancel nothing after it, and a lift only cancels one suspension.
    expect correct_directly(2, "revised", "sam", "granted", since(2020)) == "saved"
    expect suspend_directly(2, "bo", "[{since(2024)}]") == "saved"
    expect suspend_directly(2, "bo", "[{dates}]") == "saved"
    expect correct_directly(2, "lifted", "bo", "granted", dates) == refused
    expect correct_directly(2, "lifted", "bo", "suspended", dates) == "saved"
  })
}

test "the database counts a lifted suspension's dates as in force, on both sides of a family" {
  is_veterans = each(true, false)
  with_server(() => {
    Office { ann, bo, vera, lee, .. } = open_office()
    sides = [own("five_point", vera), derived("spouse", lee, vera)]
    (ours, theirs) = if is_veterans { (sides[0], sides[1]) } else { (sides[1], sides[0]) }
    (id, other, another) = (enter(ann, ours), enter(ann, theirs), enter(ann, theirs))
    (kept, lifted, later) = (years(2021, 2021), years(2022, 2022), years(2023, 2023))
    _ = grant(bo, id)
    for period in [kept, lifted] { _ = suspend(bo, id, period) }
    expect correct_directly(id, "lifted", "bo", "suspended", lifted) == "saved"
    expect suspend_directly(id, "bo", "[{later}]") == "saved"

    expect decide_directly(other, "bo", "[{lifted}]", "granted") == "decision_keeps_family_apart"
    expect decide_directly(other, "bo", "[{kept}]", "granted") == "saved"
    expect decide_directly(another, "bo", "[{later}]", "granted") == "saved"
    expect correct_directly(id, "lifted", "bo", "suspended", later)
      == "correction_keeps_family_apart"
  })
}
