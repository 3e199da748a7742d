// Taking back a suspension by hand.
part of case_file

const max_lifts = 2  // of one claim

fn CaseFile.lift(edit self, id: Int, reasons: Reasons, stamp: Stamp) {
  claim if fails refusal {
    identical(self, old self) and bar_to_lift(old self, id, stamp.made_by) == refusal
  }

  claim if succeeds { bar_to_lift(old self, id, stamp.made_by) is none }
  claim keeps_rules(old self, self)
  claim only_follows_up(old self, self, stamp)
  claim if succeeds and is_linked(old self) { has_lifted_days(old self, self, id) }
  claim if succeeds and is_linked(old self) {
    every other: Int, day: Int {
      is_lost(self, other, day) == is_lost_after_lift(old self, self, id, other, day)
    }
  }

  claim if succeeds {
    @followups.get((old @followups).size) is some(added) and added.kind == :lifted
  }

  claim adds_each_once(added_to(old self, self))
  claim every added in added_to(old self, self) { lift_calls_for(old self, id, reasons, added) }

  if not @claims.has(id) { fail Refusal.no_such_claim }
  suspension = @suspension_to_lift(id) else fail Refusal.nothing_to_lift
  if suspension.made.made_by != stamp.made_by { fail Refusal.not_your_suspension }
  if @count(id, :lifted) >= max_lifts { fail Refusal.too_many_lifts }

  // The other side of the family may have been given these days since, so treat them as a grant's.
  taken = copy suspension.periods
  @check_free_of_veteran(id, taken)
  @record(Followup { claim_id: id, kind: :lifted, reasons, made: stamp, periods: taken })
  prove if is_linked(old self) {
    every day: Int {
      is_in_force(self, id, day) == (is_in_force(old self, id, day) or covers(taken, day))
        and is_lost(self, id, day)
          == (is_lost(old self, id, day) or is_forfeit_liftable(old self, id, day))
    }
  }

  prove if is_linked(old self) and honors_suspensions(old self) { honors_suspensions(self) } by {
    lift_suspends_nothing(old @followups, id)
  }

  if @claims[id].application.kind != :derived {
    spec recorded = self
    @suspend_derived(taken, id, stamp)
    proof follows_up_in_turn(old self, recorded, self, stamp)
  }
}

fn CaseFile.suspension_to_lift(self, id: Int) -> Followup? {
  claim result == liftable(self, id)

  for last in reverse @followups {
    if last.claim_id != id { continue }
    return if last.is_suspension_by_hand() { last } else { none }
  }

  none
}

// **Lifting a suspension straight away leaves its claim with just the days that it had,** and
// those that it could get back. Only the prover uses this.
pub fn lift_undoes_suspension(edit file: CaseFile, id: Int, period: Period, stamp: Stamp) {
  claim if succeeds and is_linked(old file) {
    every day: Int {
      is_in_force(file, id, day) == is_in_force(old file, id, day)
        and is_lost(file, id, day) == is_lost(old file, id, day)
    }
  }

  file.apply(:suspend(id, period, "why"), stamp)
  file.apply(:lift(id, "why"), stamp)
}

// ## Terms for the claims

// It gives the first cause that there is to refuse a lift.
spec fn bar_to_lift(file: CaseFile, id: Int, by: Str) -> Refusal? {
  if not file.claims.has(id) { return :no_such_claim }
  suspension = liftable(file, id) else return :nothing_to_lift
  if suspension.made.made_by != by { return :not_your_suspension }
  if count_of(file, id, :lifted) >= 2 { return :too_many_lifts }
  if is_derived(file, id) and veteran_holds_some(file, suspension.periods) {
    return :veteran_holds_preference
  }

  none
}

spec fn has_lifted_days(before: CaseFile, after: CaseFile, id: Int) -> Bool {
  every other: Int, day: Int {
    is_in_force(after, other, day)
      == if other == id {
        is_in_force(before, id, day) or is_liftable(before, id, day)
      } else {
        is_in_force(before, other, day)
          and not (is_own(before, id)
            and is_derived(before, other)
            and is_liftable(before, id, day))
      }
  }
}

spec fn is_lost_after_lift(
  before: CaseFile,
  after: CaseFile,
  lifted: Int,
  id: Int,
  day: Int,
) -> Bool {
  is_lost_or_taken(before, after, id, day)
    or (id == lifted and is_forfeit_liftable(before, id, day))
}

spec fn lift_calls_for(before: CaseFile, id: Int, reasons: Str, added: Followup) -> Bool {
  suspension = liftable(before, id) else return false
  taken = suspension.periods
  if added.kind != :lifted {
    return is_own(before, id) and is_caused_by(before, id, taken, added)
  }

  added.claim_id == id and added.periods == taken and added.reasons == reasons
}
