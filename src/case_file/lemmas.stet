// Lemmas for the claims about a case file.
part of case_file

proof fn follows_up_in_turn(first: CaseFile, second: CaseFile, third: CaseFile, stamp: Stamp) {
  require only_follows_up(first, second, stamp), only_follows_up(second, third, stamp)
  claim added_to(first, third) == added_to(first, second) + added_to(second, third)
  claim only_follows_up(first, third, stamp)
  claim every id: Int {
    is_own(second, id) == is_own(first, id) and is_own(third, id) == is_own(first, id)
  }

  claim every id: Int {
    is_derived(second, id) == is_derived(first, id)
      and is_derived(third, id) == is_derived(first, id)
  }

  prove if is_linked(first) { is_linked(second) }
}

proof fn revision_keeps_rules(
  before: CaseFile,
  after: CaseFile,
  id: Int,
  revised: [Period],
  stamp: Stamp,
) {
  require only_follows_up(before, after, stamp), has_revised_days(before, after, id, revised)
  require is_own(before, id) or (is_derived(before, id) and not veteran_holds_some(before, revised))
  claim if is_exclusive(before) { is_exclusive(after) }

  prove every other: Int {
    is_own(after, other) == is_own(before, other)
      and is_derived(after, other) == is_derived(before, other)
  }
}

proof fn lift_suspends_nothing(followups: [Followup], id: Int) {
  claim every day: Int {
    if is_suspended_after(followups, id, :revised, day, next_is_lift: true) {
      is_suspended_after(followups, id, :revised, day, next_is_lift: false)
    }
  }

  if not followups.is_empty() { lift_suspends_nothing(followups[..followups.size - 1], id) }
}
