fn stamp_of(name: Str) -> Stamp { Stamp { made_by: name, made_at: Moment.epoch() } }

const all_days = Period { first: 0, last: 1_000 }

fn five_point() -> Application {
  documents: List<Document> = [Document { title: "DD-214", location: "box 7", covers: all_days }]
  Application {
    claimant_id: 1,
    kind: :five_point,
    relationship: none,
    documents: AsText(documents),
  }
}

test "a file takes 100 claims" {
  var file = CaseFile {}
  for id in 0..100 { file.apply(:enter(id, five_point()), stamp_of("ann")) }
  expect file.apply(:enter(100, five_point()), stamp_of("ann")) fails :file_full
}

test "a claim takes 10 suspensions by hand, and can still be ended after that" {
  var file = CaseFile {}
  file.apply(:enter(1, five_point()), stamp_of("ann"))
  file.apply(:grant(1, [all_days], "why"), stamp_of("bo"))
  for day in 0..10 {
    file.apply(:suspend(1, Period { first: day, last: day }, "why"), stamp_of("bo"))
  }

  one_more = Period { first: 10, last: 10 }
  expect file.apply(:suspend(1, one_more, "why"), stamp_of("bo")) fails :too_many_suspensions

  file.apply(:suspend(1, all_days, "why"), stamp_of("bo"))
  expect file.days_in_force(1).is_empty()
}
