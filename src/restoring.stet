// Giving a spouse or parent back the days that they lost to their veteran.
part of case_file

// Returns the days that the veteran's grants and revisions have taken from the claim since it was
// last judged, and that it hasn't had back.
fn CaseFile.days_lost(self, id: Int) -> List<Period> {
  var lost = List<Period>()
  for followup in @followups {
    if followup.claim_id != id { continue }
    if followup.is_judgment() {
      lost.clear()
    } else if followup.kind == :suspended {
      lost.extend(followup.periods.value)
    } else if followup.kind == :restored {
      lost = followup.still_lost.value
    }
  }

  lost
}

fn CaseFile.veterans_days(self) -> List<Period> {
  var held = List<Period>()
  for id, filed in @claims {
    if filed.application.kind != :derived { held.append(@days_in_force(id)) }
  }

  periods.merged(held)
}

fn CaseFile.restore_derived(edit self, caused_by: Int, stamp: Stamp) {
  held = @veterans_days()
  ids = @claims.keys()
  for id in ids {
    if @claims[id].application.kind == :derived { @restore_days(id, held, caused_by, stamp) }
  }
}

// Gives the claim back the days that it has lost, apart from those that the veteran has `held`.
fn CaseFile.restore_days(edit self, id: Int, held: [Period], caused_by: Int, stamp: Stamp) {
  lost = @days_lost(id)
  regained = periods.merged(periods.without(lost, held))
  if regained.is_empty() { return }
  @record(Followup {
    claim_id: id,
    kind: :restored,
    reasons: "The veteran's claim was revised, and they hold no preference of their own on these dates.",
    made: stamp,
    periods: AsText(regained),
    caused_by,
    in_force: AsText(periods.merged(@days_in_force(id) + regained)),
    still_lost: AsText(periods.merged(periods.without(lost, regained))),
  })
}
