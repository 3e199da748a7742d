// Taking back a suspension by hand.
part of case_file

// ## Terms for the claims

// The last entry in the claim's history, if that's a suspension by hand.
spec fn liftable(file: CaseFile, id: Int) -> Followup? { liftable_after(file.followups, id) }

spec fn liftable_after(followups: [Followup], id: Int) -> Followup? {
  last = followups.last() else return none
  if last.claim_id != id { return liftable_after(followups[..followups.size - 1], id) }
  if last.kind == :suspended and last.caused_by is none { last } else { none }
}

// It gives the first cause that there is to refuse a lift.
spec fn bar_to_lift(file: CaseFile, id: Int, by: Str) -> Refusal? {
  if not file.claims.has(id) { return :no_such_claim }
  suspension = liftable(file, id) else return :nothing_to_lift
  if suspension.made.made_by != by { return :not_your_suspension }
  if count_of(file, id, :lifted) >= 2 { return :too_many_lifts }
  if is_derived(file, id) and veteran_holds_some(file, suspension.periods.value) {
    return :veteran_holds_preference
  }

  none
}

spec fn lift_calls_for(before: CaseFile, id: Int, reasons: Str, added: Followup) -> Bool {
  suspension = liftable(before, id) else return false
  taken = suspension.periods.value
  if added.kind != :lifted {
    return is_own(before, id) and is_caused_by(before, id, taken, added)
  }

  added.claim_id == id
    and added.periods.value == taken
    and added.reasons == reasons
    and added.caused_by is none
}

// ## Lifting

const max_lifts = 2  // of one claim

fn CaseFile.lift(edit self, id: Int, reasons: Reasons, stamp: Stamp) {
  if not @claims.has(id) { fail Refusal.no_such_claim }
  last = @followups.last_where(each => each.claim_id == id) else fail Refusal.nothing_to_lift
  if last.kind != :suspended or last.caused_by is not none { fail Refusal.nothing_to_lift }
  if last.made.made_by != stamp.made_by { fail Refusal.not_your_suspension }
  if @count(id, :lifted) >= max_lifts { fail Refusal.too_many_lifts }

  // The other side of the family may have been given these days since, so treat them as a grant's.
  taken = copy last.periods.value
  @check_free_of_veteran(id, taken)
  @record(Followup { claim_id: id, kind: :lifted, reasons, made: stamp, periods: AsText(taken) })
  if @claims[id].application.kind != :derived { @suspend_derived(taken, id, stamp) }
}
