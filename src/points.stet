// The points that someone holds on a day.
import ./case_file { CaseFile, Kind, is_in_force }

table points_for(kind: Kind) -> Int {
  :five_point             => 5
  :disability or :derived => 10
}

// Points never add up. The best claim that's in force counts.
pub fn held(file: CaseFile, claimant_id: Int, day: Int) -> Int {
  // **Never more.**
  claim result == 0 or result == 5 or result == 10

  // **No points without a grant, and none withheld.**
  claim (result == 10)
    == (holds(file, claimant_id, :disability, day) or holds(file, claimant_id, :derived, day))
  claim (result == 0) == every kind: Kind { not holds(file, claimant_id, kind, day) }

  // One person may be in any number of files, so the work has to stay linear in their history.
  in_force = file.claims_in_force(day)
  var best = 0
  for id, filed in file.claims {
    if filed.application.claimant_id == claimant_id and in_force.has(id) {
      best = max(best, points_for(filed.application.kind))
    }
  }

  best
}

spec fn holds(file: CaseFile, claimant_id: Int, kind: Kind, day: Int) -> Bool {
  any id, filed in file.claims {
    filed.application.claimant_id == claimant_id
      and filed.application.kind == kind
      and is_in_force(file, id, day)
  }
}
