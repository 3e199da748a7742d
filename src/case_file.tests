import time

fn stamp_of(name: Str) -> Stamp { Stamp { made_by: name, made_at: Moment.epoch() } }

const all_days = Period { first: 0, last: 1_000 }

fn one_day(day: time.DayNumber) -> Period { Period { first: day, last: day } }

fn five_point() -> Application {
  documents: List<Document> = [Document { title: "DD-214", location: "box 7", covers: all_days }]
  Application {
    claimant_id: 1,
    kind: :five_point,
    relationship: none,
    documents: AsText(documents),
  }
}

test "a file takes 100 claims" {
  var file = CaseFile {}
  for id in 0..100 { file.apply(:enter(id, five_point()), stamp_of("ann")) }
  expect file.apply(:enter(100, five_point()), stamp_of("ann")) fails :file_full
}

test "a claim takes 10 suspensions by hand, and can still be ended after that" {
  var file = CaseFile {}
  file.apply(:enter(1, five_point()), stamp_of("ann"))
  file.apply(:grant(1, [all_days], "why"), stamp_of("bo"))
  for day in 0..10 {
    file.apply(:suspend(1, Period { first: day, last: day }, "why"), stamp_of("bo"))
  }

  one_more = Period { first: 10, last: 10 }
  expect file.apply(:suspend(1, one_more, "why"), stamp_of("bo")) fails :too_many_suspensions

  file.apply(:suspend(1, all_days, "why"), stamp_of("bo"))
  expect file.days_in_force(1).is_empty()
}

test "the suspensions that a veteran's grants cause don't use up those that may be made by hand" {
  var file = CaseFile {}
  spouse = Application { ..five_point(), claimant_id: 2, kind: :derived, relationship: :spouse }
  file.apply(:enter(0, spouse), stamp_of("ann"))
  file.apply(:grant(0, [all_days], "why"), stamp_of("bo"))
  for id in 1..=10 {
    file.apply(:enter(id, five_point()), stamp_of("ann"))
    file.apply(:grant(id, [one_day(100 + id)], "why"), stamp_of("bo"))
  }

  for day in 0..10 { file.apply(:suspend(0, one_day(day), "why"), stamp_of("bo")) }
  expect file.apply(:suspend(0, one_day(10), "why"), stamp_of("bo")) fails :too_many_suspensions

  // The limit stops neither the veteran's next grant, nor a suspension of another claim.
  file.apply(:enter(11, five_point()), stamp_of("ann"))
  file.apply(:grant(11, [one_day(10)], "why"), stamp_of("bo"))
  expect not periods.has_day(file.days_in_force(0), 10)
  expect file.apply(:suspend(11, one_day(10), "why"), stamp_of("bo")) succeeds
}
