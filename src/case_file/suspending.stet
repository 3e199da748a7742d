// Suspending a claim, by hand or for its veteran.
//
// Either sort takes days that are in force. Those that are taken for the veteran are *lost*, and a
// restoration may give them back. A suspension by hand also *forfeits* the lost days in its period,
// so that none does. It stands until it's lifted, or the claim itself is revised.
part of case_file

// ## Suspending by hand

const max_suspensions_by_hand = 10  // of one claim, besides one that ends it altogether

fn CaseFile.suspend(edit self, id: Int, period: Period, reasons: Reasons, stamp: Stamp) {
  claim keeps_rules(old self, self)

  @check_entered_by_another(id, stamp)
  (in_force, lost) = (@days_in_force(id), @days_lost(id))
  at_stake = in_force + lost
  if not periods.meet(at_stake, [period]) { fail Refusal.not_in_force }

  by_hand = @followups.count(each => each.claim_id == id and each.is_suspension_by_hand())
  ends_it = periods.are_within(at_stake, [period])
  if by_hand >= max_suspensions_by_hand and not ends_it { fail Refusal.too_many_suspensions }

  @record(Followup {
    claim_id: id,
    kind: :suspended(:by_hand(forfeited: periods.merged(periods.overlap(lost, [period])))),
    reasons,
    made: stamp,
    periods: periods.overlap(in_force, [period]),
  })
}

fn Followup.is_suspension_by_hand(self) -> Bool {
  @kind is :suspended(:by_hand(_) | :before_forfeits)
}

// Returns the days that unlifted suspensions by hand took or forfeited since the latest appeal.
fn CaseFile.days_suspended_during_appeal(self, id: Int) -> List<Period> {
  claim every day: Int {
    covers(result, day) == is_suspended_since(self, id, :appealed, day)
  }

  var days = List<Period>(), next_is_lift = false
  for at, each in reverse @followups {
    invariant every day: Int {
      is_suspended_since(self, id, :appealed, day)
        == (covers(days, day)
          or is_suspended_after(@followups[..at], id, :appealed, day, next_is_lift))
    }

    if each.claim_id != id { continue }
    if each.kind == :appealed { break }
    if each.is_suspension_by_hand() and not next_is_lift {
      days.extend(each.periods)
      if each.kind is :suspended(:by_hand(forfeited)) { days.extend(forfeited) }
    }

    next_is_lift = each.kind == :lifted  // A lift comes straight after its suspension.
  }

  days
}

// ## Suspending for the veteran

fn CaseFile.suspend_derived(edit self, granted: [Period], caused_by: Int, stamp: Stamp) {
  claim only_follows_up(old self, self, stamp)
  claim if is_linked(old self) { is_linked(self) }
  claim if statuses_follow_history(old self) { statuses_follow_history(self) }
  claim every other: Int, day: Int {
    is_in_force(self, other, day)
      == (is_in_force(old self, other, day)
        and not (is_derived(old self, other) and covers(granted, day)))
  }

  claim every other: Int { given_to(self, other) == given_to(old self, other) }
  claim keeps_suspensions(old self, self)
  claim every other: Int, day: Int {
    is_lost(self, other, day) == is_lost_or_taken(old self, self, other, day)
  }

  claim adds_each_once(added_to(old self, self))
  claim every added in added_to(old self, self) {
    is_caused_by(old self, caused_by, granted, added)
  }

  ids = @claims.keys()
  for at, id in ids {
    invariant only_follows_up(old self, self, stamp)
    invariant every other: Int, day: Int {
      is_in_force(self, other, day)
        == (is_in_force(old self, other, day)
          and not (ids[..at].has(other) and is_derived(old self, other) and covers(granted, day)))
    }

    invariant adds_each_once(added_to(old self, self))
    invariant every added in added_to(old self, self) {
      ids[..at].has(added.claim_id) and is_caused_by(old self, caused_by, granted, added)
    }

    if @claims[id].application.kind == :derived {
      spec was = self
      @suspend_for_veteran(id, granted, caused_by, stamp)
      proof follows_up_in_turn(old self, was, self, stamp)
    }
  }
}

// Takes the days that the veteran was `granted` from a derived claim, if it's in force on any.
fn CaseFile.suspend_for_veteran(
  edit self,
  id: Int,
  granted: [Period],
  caused_by: Int,
  stamp: Stamp,
) {
  claim only_follows_up(old self, self, stamp)
  claim if statuses_follow_history(old self) { statuses_follow_history(self) }
  claim every other: Int, day: Int {
    is_in_force(self, other, day)
      == (is_in_force(old self, other, day) and not (other == id and covers(granted, day)))
  }

  claim every other: Int { given_to(self, other) == given_to(old self, other) }
  claim every other: Int, day: Int {
    is_lost(self, other, day) == is_lost_or_taken(old self, self, other, day)
  }

  claim keeps_suspensions(old self, self)
  claim @followups.size <= (old @followups).size + 1
  claim every added in added_to(old self, self) {
    added.claim_id == id
      and (not is_derived(old self, id) or is_caused_by(old self, caused_by, granted, added))
  }

  taken = periods.overlap(@days_in_force(id), granted)
  if taken.is_empty() { return }
  prove covers(taken, taken[0].first)
  @record(Followup {
    claim_id: id,
    kind: :suspended(:for_veteran(caused_by)),
    periods: taken,
    reasons: "The veteran was granted preference of their own for these dates.",
    made: stamp,
  })
}

// ## Terms for what a suspension records

spec fn is_by_hand(followup: Followup) -> Bool {
  followup.kind is :suspended(:by_hand(_) | :before_forfeits)
}

spec fn count_by_hand(file: CaseFile, id: Int) -> Int {
  file.followups.count(each => each.claim_id == id and is_by_hand(each))
}

spec fn forfeits(suspension: Followup, day: Int) -> Bool {
  suspension.kind is :suspended(:by_hand(forfeited)) and covers(forfeited, day)
}

// It suspends a derived claim for the days that the veteran's claim `id` was `granted`.
spec fn is_caused_by(before: CaseFile, id: Int, granted: [Period], added: Followup) -> Bool {
  added.kind is :suspended(:for_veteran(caused_by))
    and caused_by == id
    and is_derived(before, added.claim_id)
    and not added.periods.is_empty()
    and lists_taken_days(before, granted, added)
}

// It lists those of the `wanted` days on which its claim was in force.
spec fn lists_taken_days(before: CaseFile, wanted: [Period], added: Followup) -> Bool {
  every day: Int {
    covers(added.periods, day) == (is_in_force(before, added.claim_id, day) and covers(wanted, day))
  }
}

// It's by hand, and forfeits the days of the period that its claim could still get back.
spec fn lists_forfeited_days(before: CaseFile, period: Period, added: Followup) -> Bool {
  added.kind is :suspended(:by_hand(forfeited))
    and periods.are_apart(forfeited)
    and every day: Int {
      covers(forfeited, day)
        == (is_lost(before, added.claim_id, day) and period.first <= day <= period.last)
    }
}

// ## Terms for the suspensions that stand

// Whether an unlifted suspension by hand has taken or forfeited the day, since the claim's latest
// followup of that kind, if it has one.
spec fn is_suspended_since(file: CaseFile, id: Int, since: FollowupKind, day: Int) -> Bool {
  is_suspended_after(file.followups, id, since, day, next_is_lift: false)
}

// `next_is_lift` says whether the claim's next followup, after these, is a lift.
spec fn is_suspended_after(
  followups: [Followup],
  id: Int,
  since: FollowupKind,
  day: Int,
  next_is_lift: Bool,
) -> Bool {
  claim if result {
    any each in followups { each.claim_id == id }
  }

  claim if since == :revised
      and not next_is_lift
      and liftable_after(followups, id) is some(latest) {
    if covers(latest.periods, day) or forfeits(latest, day) { result }
  }

  last = followups.last() else return false
  earlier = followups[..followups.size - 1]
  if last.claim_id != id {
    return is_suspended_after(earlier, id, since, day, next_is_lift)
  }

  if last.kind == since { return false }
  stands = is_by_hand(last) and not next_is_lift
  (stands and (covers(last.periods, day) or forfeits(last, day)))
    or is_suspended_after(earlier, id, since, day, next_is_lift: last.kind == :lifted)
}

// The last entry in the claim's history, if that's a suspension by hand.
spec fn liftable(file: CaseFile, id: Int) -> Followup? { liftable_after(file.followups, id) }

spec fn liftable_after(followups: [Followup], id: Int) -> Followup? {
  claim if result is some(found) { followups.has(found) and found.claim_id == id }

  last = followups.last() else return none
  if last.claim_id != id { return liftable_after(followups[..followups.size - 1], id) }
  if is_by_hand(last) { last } else { none }
}

// Whether that suspension took the day.
spec fn is_liftable(file: CaseFile, id: Int, day: Int) -> Bool {
  liftable(file, id) is some(suspension) and covers(suspension.periods, day)
}

// Whether that suspension forfeited the day.
spec fn is_forfeit_liftable(file: CaseFile, id: Int, day: Int) -> Bool {
  liftable(file, id) is some(suspension) and forfeits(suspension, day)
}

// Whether the day would still be suspended by hand if that suspension were lifted.
spec fn outlasts_lift(file: CaseFile, id: Int, day: Int) -> Bool {
  is_suspended_after(file.followups, id, :revised, day, next_is_lift: true)
}

// No day is more than one of these: in force, lost, or suspended by hand since the claim's latest
// revision. And a day that a lift would free was taken or forfeited just once.
spec fn honors_suspensions(file: CaseFile) -> Bool {
  every id: Int, day: Int {
    (taken, forfeited) = (is_liftable(file, id, day), is_forfeit_liftable(file, id, day))
    not (is_in_force(file, id, day) and is_lost(file, id, day))
      and not (is_suspended_since(file, id, :revised, day) and has_or_may_regain(file, id, day))
      and not (taken and forfeited)
      and not ((taken or forfeited) and outlasts_lift(file, id, day))
  }
}

// The same days are suspended by hand, and nothing has become liftable.
spec fn keeps_suspensions(before: CaseFile, after: CaseFile) -> Bool {
  every id: Int, day: Int {
    is_suspended_since(after, id, :revised, day) == is_suspended_since(before, id, :revised, day)
      and (liftable(after, id) is none
        or (liftable(after, id) == liftable(before, id)
          and outlasts_lift(after, id, day) == outlasts_lift(before, id, day)))
  }
}
