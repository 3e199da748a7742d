// Giving a spouse or parent back the days that they lost to their veteran.
part of case_file

// ## Terms for the claims

// Whether a grant, a revision or a lift of the veteran's has taken the day from the claim, and it
// could still get the day back.
spec fn is_lost(file: CaseFile, id: Int, day: Int) -> Bool {
  is_lost_after(file.followups, id, day)
}

spec fn is_lost_after(followups: [Followup], id: Int, day: Int) -> Bool {
  claim if result {
    any each in followups { each.claim_id == id }
  }

  last = followups.last() else return false
  earlier = followups[..followups.size - 1]
  was = is_lost_after(earlier, id, day)
  if last.claim_id != id { return was }
  match last.kind {
    :suspended(:for_veteran(_)) => was or covers(last.periods, day)
    :suspended(:by_hand(forfeited)) => was and not covers(forfeited, day)
    :suspended(:before_forfeits) => false
    :lifted =>
      was or (liftable_after(earlier, id) is some(suspension) and forfeits(suspension, day))
    :revised => false
    :restored(restoration) => covers(restoration.still_lost, day)
    :appealed | :upheld => was
  }
}

spec fn is_lost_or_taken(before: CaseFile, after: CaseFile, id: Int, day: Int) -> Bool {
  is_lost(before, id, day) or (is_in_force(before, id, day) and not is_in_force(after, id, day))
}

spec fn is_lost_after_revision(
  before: CaseFile,
  after: CaseFile,
  revised: Int,
  id: Int,
  day: Int,
) -> Bool {
  id != revised
    and is_lost_or_taken(before, after, id, day)
    and not (is_own(before, revised) and is_derived(before, id) and not veteran_holds(after, day))
}

spec fn veteran_holds(file: CaseFile, day: Int) -> Bool {
  any own: Int { is_own(file, own) and is_in_force(file, own, day) }
}

// A claim only has, has lost or can have lifted the days that its latest decision or revision gave
// it.
spec fn has_only_given_days(file: CaseFile) -> Bool {
  every id: Int, day: Int {
    if has_or_may_regain(file, id, day)
        or is_liftable(file, id, day)
        or is_forfeit_liftable(file, id, day) {
      covers(given_to(file, id), day)
    }
  }
}

// It restores some days to a derived claim, merged and in order.
spec fn is_restoration(before: CaseFile, caused_by: Int, added: Followup) -> Bool {
  added.kind is :restored(restoration)
    and restoration.caused_by == caused_by
    and is_derived(before, added.claim_id)
    and not added.periods.is_empty()
    and periods.are_apart(added.periods)
}

// It lists just the days that its claim had lost, and that aren't `held`.
spec fn gives_back(before: CaseFile, held: [Period], caused_by: Int, added: Followup) -> Bool {
  is_restoration(before, caused_by, added) and every day: Int {
    covers(added.periods, day) == (is_lost(before, added.claim_id, day) and not covers(held, day))
  }
}

// ## Restoring

// Returns the days that the veteran has taken from the claim, and that it could still get back.
fn CaseFile.days_lost(self, id: Int) -> List<Period> {
  claim every day: Int { covers(result, day) == is_lost(self, id, day) }

  var lost = List<Period>(), just_forfeited = List<Period>()
  for at, followup in @followups {
    invariant every day: Int {
      covers(lost, day) == is_lost_after(@followups[..at], id, day)
    }

    invariant every day: Int {
      covers(just_forfeited, day)
        == (liftable_after(@followups[..at], id) is some(suspension) and forfeits(suspension, day))
    }

    if followup.claim_id != id { continue }
    forfeited_before = replace(edit just_forfeited, [])
    match followup.kind {
      :suspended(:for_veteran(_)) => lost.extend(followup.periods)
      :suspended(:by_hand(forfeited)) => {
        lost = periods.without(lost, forfeited)
        just_forfeited = forfeited
      }

      // When this was made, any suspension by hand made all earlier losses final, even if it was
      // then lifted. It may stand for a divorce, so it keeps that meaning.
      :suspended(:before_forfeits) => lost.clear()
      :lifted => lost.append(forfeited_before)
      :revised => lost.clear()
      :restored(restoration) => lost = restoration.still_lost
      :appealed | :upheld => {}
    }
  }

  lost
}

fn CaseFile.veterans_days(self) -> List<Period> {
  claim every day: Int { covers(result, day) == veteran_holds(self, day) }

  var held = List<Period>()
  for id, filed in @claims {
    invariant every day: Int {
      covers(held, day) == any own: Int {
        not _rest.has(own) and is_own(self, own) and is_in_force(self, own, day)
      }
    }

    if filed.application.kind != :derived { held.append(@days_in_force(id)) }
  }

  periods.merged(held)
}

fn CaseFile.restore_derived(edit self, held: [Period], caused_by: Int, stamp: Stamp) {
  claim only_follows_up(old self, self, stamp)
  claim if statuses_follow_history(old self) { statuses_follow_history(self) }
  claim every id: Int { given_to(self, id) == given_to(old self, id) }
  claim keeps_suspensions(old self, self)
  claim every id: Int, day: Int {
    is_restored(old self, self, id, day, is_derived(old self, id) and not covers(held, day))
  }

  claim adds_each_once(added_to(old self, self))
  claim every added in added_to(old self, self) { gives_back(old self, held, caused_by, added) }

  ids = @claims.keys()
  for at, id in ids {
    invariant every other: Int, day: Int {
      is_restored(
        old self,
        self,
        other,
        day,
        ids[..at].has(other) and is_derived(old self, other) and not covers(held, day),
      )
    }

    invariant adds_each_once(added_to(old self, self))
    invariant every added in added_to(old self, self) {
      ids[..at].has(added.claim_id) and gives_back(old self, held, caused_by, added)
    }

    if @claims[id].application.kind == :derived {
      spec was = self
      @restore_days(id, held, caused_by, stamp)
      proof follows_up_in_turn(old self, was, self, stamp)
    }
  }
}

// Gives the claim back the days that it has lost, apart from those that the veteran has `held`.
fn CaseFile.restore_days(edit self, id: Int, held: [Period], caused_by: Int, stamp: Stamp) {
  claim only_follows_up(old self, self, stamp)
  claim if statuses_follow_history(old self) { statuses_follow_history(self) }
  claim every other: Int { given_to(self, other) == given_to(old self, other) }
  claim keeps_suspensions(old self, self)
  claim every other: Int, day: Int {
    is_restored(old self, self, other, day, other == id and not covers(held, day))
  }

  claim @followups.size <= (old @followups).size + 1
  claim every added in added_to(old self, self) {
    added.claim_id == id
      and (not is_derived(old self, id) or gives_back(old self, held, caused_by, added))
  }

  lost = @days_lost(id)
  regained = periods.merged(periods.without(lost, held))
  if regained.is_empty() { return }
  prove covers(regained, regained[0].first) and is_lost(self, id, regained[0].first)
  restoration = Restoration {
    caused_by,
    in_force: periods.merged(@days_in_force(id) + regained),
    still_lost: periods.merged(periods.without(lost, regained)),
  }

  @record(Followup {
    claim_id: id,
    kind: :restored(restoration),
    reasons: "The veteran's claim was revised, and they hold no preference of their own on these dates.",
    made: stamp,
    periods: regained,
  })
}

// If the claim had lost the day and it's `due`, it's back in force. Otherwise it's as it was.
spec fn is_restored(before: CaseFile, after: CaseFile, id: Int, day: Int, is_due: Bool) -> Bool {
  is_lost(after, id, day) == (is_lost(before, id, day) and not is_due)
    and is_in_force(after, id, day)
      == (is_in_force(before, id, day)
        or (is_lost(before, id, day) and is_due and before.decisions.has(id)))
}
