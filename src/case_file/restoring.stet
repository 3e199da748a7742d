// Giving a spouse or parent back the days that they lost to their veteran.
part of case_file

fn CaseFile.restore_derived(edit self, held: [Period], caused_by: Int, stamp: Stamp) {
  claim only_follows_up(old self, self, stamp)
  claim if statuses_follow_history(old self) { statuses_follow_history(self) }
  claim every id: Int { given_to(self, id) == given_to(old self, id) }
  claim keeps_suspensions(old self, self)
  claim every id: Int, day: Int {
    is_restored(old self, self, id, day, is_derived(old self, id) and not covers(held, day))
  }

  claim adds_each_once(added_to(old self, self))
  claim every added in added_to(old self, self) { gives_back(old self, held, caused_by, added) }

  ids = @claims.keys()
  for at, id in ids {
    invariant every other: Int, day: Int {
      is_restored(
        old self,
        self,
        other,
        day,
        ids[..at].has(other) and is_derived(old self, other) and not covers(held, day),
      )
    }

    invariant adds_each_once(added_to(old self, self))
    invariant every added in added_to(old self, self) {
      ids[..at].has(added.claim_id) and gives_back(old self, held, caused_by, added)
    }

    if @claims[id].application.kind == :derived {
      spec was = self
      @restore_days(id, held, caused_by, stamp)
      proof follows_up_in_turn(old self, was, self, stamp)
    }
  }
}

// Gives the claim back the days that it has lost, apart from those that the veteran has `held`.
fn CaseFile.restore_days(edit self, id: Int, held: [Period], caused_by: Int, stamp: Stamp) {
  claim only_follows_up(old self, self, stamp)
  claim if statuses_follow_history(old self) { statuses_follow_history(self) }
  claim every other: Int { given_to(self, other) == given_to(old self, other) }
  claim keeps_suspensions(old self, self)
  claim every other: Int, day: Int {
    is_restored(old self, self, other, day, other == id and not covers(held, day))
  }

  claim @followups.size <= (old @followups).size + 1
  claim every added in added_to(old self, self) {
    added.claim_id == id
      and (not is_derived(old self, id) or gives_back(old self, held, caused_by, added))
  }

  lost = @days_lost(id)
  regained = periods.merged(periods.without(lost, held))
  if regained.is_empty() { return }
  prove covers(regained, regained[0].first) and is_lost(self, id, regained[0].first)
  restoration = Restoration {
    caused_by,
    in_force: periods.merged(@days_in_force(id) + regained),
    still_lost: periods.merged(periods.without(lost, regained)),
  }

  @record(Followup {
    claim_id: id,
    kind: :restored(restoration),
    reasons: "The veteran's claim was revised, and they hold no preference of their own on these dates.",
    made: stamp,
    periods: regained,
  })
}

// ## Terms for the claims

// It restores some days to a derived claim, merged and in order.
spec fn is_restoration(before: CaseFile, caused_by: Int, added: Followup) -> Bool {
  added.kind is :restored(restoration)
    and restoration.caused_by == caused_by
    and is_derived(before, added.claim_id)
    and not added.periods.is_empty()
    and periods.are_apart(added.periods)
}

// It lists just the days that its claim had lost, and that aren't `held`.
spec fn gives_back(before: CaseFile, held: [Period], caused_by: Int, added: Followup) -> Bool {
  is_restoration(before, caused_by, added) and every day: Int {
    covers(added.periods, day) == (is_lost(before, added.claim_id, day) and not covers(held, day))
  }
}

// If the claim had lost the day and it's `due`, it's back in force. Otherwise it's as it was.
spec fn is_restored(before: CaseFile, after: CaseFile, id: Int, day: Int, is_due: Bool) -> Bool {
  is_lost(after, id, day) == (is_lost(before, id, day) and not is_due)
    and is_in_force(after, id, day)
      == (is_in_force(before, id, day)
        or (is_lost(before, id, day) and is_due and before.decisions.has(id)))
}
