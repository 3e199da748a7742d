// Working out a claim's days and its status from its history.
part of case_file

pub fn CaseFile.days_in_force(self, id: Int) -> List<Period> {
  claim every day: Int { covers(result, day) == is_in_force(self, id, day) }

  decision = @decisions.get(id) else return []
  var left = copy decision.periods.value
  for followup in @followups {
    if followup.claim_id != id { continue }
    match followup.kind {
      :suspended(_) => left = periods.without(left, followup.periods)
      :revised => left = followup.periods
      :restored(restoration) => left = restoration.in_force
      :lifted => left = periods.merged(left + followup.periods)
      :appealed | :upheld => {}
    }
  }

  left
}

// Returns the ids of the claims that are in force on the day.
pub fn CaseFile.claims_in_force(self, day: Int) -> Set<Int> {
  claim every id: Int { result.has(id) == is_in_force(self, id, day) }

  var ids = Set<Int>()
  for id, decision in @decisions {
    if periods.has_day(decision.periods.value, day) { ids.add(id) }
  }

  for at, followup in @followups {
    invariant every id: Int {
      ids.has(id)
        == (@decisions.get(id) is some(decision)
          and is_in_force_after(decision.periods.value, @followups[..at], id, day))
    }

    id = followup.claim_id
    is_in_force_now = match followup.kind {
      :suspended(_) => ids.has(id) and not periods.has_day(followup.periods, day)
      :revised => @decisions.has(id) and periods.has_day(followup.periods, day)
      :restored(restoration) => @decisions.has(id) and periods.has_day(restoration.in_force, day)
      :lifted => ids.has(id) or (@decisions.has(id) and periods.has_day(followup.periods, day))
      :appealed | :upheld => continue
    }

    if is_in_force_now { ids.add(id) } else { _ = ids.swap_remove(id) }
  }

  ids
}

// Returns the days that the veteran has taken from the claim, and that it could still get back.
fn CaseFile.days_lost(self, id: Int) -> List<Period> {
  claim every day: Int { covers(result, day) == is_lost(self, id, day) }

  var lost = List<Period>(), just_forfeited = List<Period>()
  for at, followup in @followups {
    invariant every day: Int {
      covers(lost, day) == is_lost_after(@followups[..at], id, day)
    }

    invariant every day: Int {
      covers(just_forfeited, day)
        == (liftable_after(@followups[..at], id) is some(suspension) and forfeits(suspension, day))
    }

    if followup.claim_id != id { continue }
    forfeited_before = replace(edit just_forfeited, [])
    match followup.kind {
      :suspended(:for_veteran(_)) => lost.extend(followup.periods)
      :suspended(:by_hand(forfeited)) => {
        lost = periods.without(lost, forfeited)
        just_forfeited = forfeited
      }

      // When this was made, any suspension by hand made all earlier losses final, even if it was
      // then lifted. It may stand for a divorce, so it keeps that meaning.
      :suspended(:before_forfeits) => lost.clear()
      :lifted => lost.append(forfeited_before)
      :revised => lost.clear()
      :restored(restoration) => lost = restoration.still_lost
      :appealed | :upheld => {}
    }
  }

  lost
}

fn CaseFile.veterans_days(self) -> List<Period> {
  claim every day: Int { covers(result, day) == veteran_holds(self, day) }

  var held = List<Period>()
  for id, filed in @claims {
    invariant every day: Int {
      covers(held, day) == any own: Int {
        not _rest.has(own) and is_own(self, own) and is_in_force(self, own, day)
      }
    }

    if filed.application.kind != :derived { held.append(@days_in_force(id)) }
  }

  periods.merged(held)
}

fn CaseFile.veteran_holds_any(self, wanted: [Period]) -> Bool {
  claim result == veteran_holds_some(self, wanted)

  for id, filed in @claims {
    if filed.application.kind != :derived and periods.meet(wanted, @days_in_force(id)) {
      return true
    }
  }

  false
}

fn CaseFile.status_of(self, id: Int) -> Status {
  claim result == status_by_history(self, id)

  decision = @decisions.get(id) else return :pending
  if @has_open_appeal(id) { return :appealed }
  revision = @followups.last_where(each => each.claim_id == id and each.kind == :revised)
  given = if revision is some(latest) { latest.periods } else { decision.periods.value }
  if given.is_empty() { return :denied }
  if periods.are_within(given, @days_in_force(id)) { :granted } else { :suspended }
}

// ## Terms for the claims

spec fn is_derived(file: CaseFile, id: Int) -> Bool {
  file.claims.get(id) is some(filed) and filed.application.kind == :derived
}

spec fn is_own(file: CaseFile, id: Int) -> Bool {
  file.claims.get(id) is some(filed) and filed.application.kind != :derived
}

// A claim starts with the days that were decided, and each of its followups may change them.
pub spec fn is_in_force(file: CaseFile, id: Int, day: Int) -> Bool {
  file.decisions.get(id) is some(decision)
    and is_in_force_after(decision.periods.value, file.followups, id, day)
}

spec fn is_in_force_after(decided: [Period], followups: [Followup], id: Int, day: Int) -> Bool {
  claim if every each in followups { each.claim_id != id } { result == covers(decided, day) }

  last = followups.last() else return covers(decided, day)
  was = is_in_force_after(decided, followups[..followups.size - 1], id, day)
  if last.claim_id != id { return was }
  match last.kind {
    :suspended(_) => was and not covers(last.periods, day)
    :revised => covers(last.periods, day)
    :restored(restoration) => covers(restoration.in_force, day)
    :lifted => was or covers(last.periods, day)
    :appealed | :upheld => was
  }
}

// The periods that the claim's latest decision or revision gave it.
spec fn given_to(file: CaseFile, id: Int) -> [Period] {
  decision = file.decisions.get(id) else return []
  given_after(decision.periods.value, file.followups, id)
}

spec fn given_after(decided: [Period], followups: [Followup], id: Int) -> [Period] {
  claim if every each in followups { each.claim_id != id } { result == decided }

  last = followups.last() else return decided
  if last.claim_id == id and last.kind == :revised { return last.periods }
  given_after(decided, followups[..followups.size - 1], id)
}

// Whether a grant, a revision or a lift of the veteran's has taken the day from the claim, and it
// could still get the day back.
spec fn is_lost(file: CaseFile, id: Int, day: Int) -> Bool {
  is_lost_after(file.followups, id, day)
}

spec fn is_lost_after(followups: [Followup], id: Int, day: Int) -> Bool {
  claim if result {
    any each in followups { each.claim_id == id }
  }

  last = followups.last() else return false
  earlier = followups[..followups.size - 1]
  was = is_lost_after(earlier, id, day)
  if last.claim_id != id { return was }
  match last.kind {
    :suspended(:for_veteran(_)) => was or covers(last.periods, day)
    :suspended(:by_hand(forfeited)) => was and not covers(forfeited, day)
    :suspended(:before_forfeits) => false
    :lifted =>
      was or (liftable_after(earlier, id) is some(suspension) and forfeits(suspension, day))
    :revised => false
    :restored(restoration) => covers(restoration.still_lost, day)
    :appealed | :upheld => was
  }
}

spec fn is_lost_or_taken(before: CaseFile, after: CaseFile, id: Int, day: Int) -> Bool {
  is_lost(before, id, day) or (is_in_force(before, id, day) and not is_in_force(after, id, day))
}

spec fn has_or_may_regain(file: CaseFile, id: Int, day: Int) -> Bool {
  is_in_force(file, id, day) or is_lost(file, id, day)
}

spec fn veteran_holds(file: CaseFile, day: Int) -> Bool {
  any own: Int { is_own(file, own) and is_in_force(file, own, day) }
}

spec fn veteran_holds_some(file: CaseFile, wanted: [Period]) -> Bool {
  any own: Int, day: Int {
    is_own(file, own) and is_in_force(file, own, day) and covers(wanted, day)
  }
}

spec fn status_by_history(file: CaseFile, id: Int) -> Status {
  if not file.decisions.has(id) { return :pending }
  if is_appealed(file, id) { return :appealed }
  given = given_to(file, id)
  if given.is_empty() { return :denied }
  if every day: Int { not covers(given, day) or is_in_force(file, id, day) } { return :granted }
  :suspended
}
