import json { AsText }
import tasks
import time { DayNumber }
import ./case_file { Application, Claim, Decision, Followup, Stamp }
import ./periods { Period }

fn one_day(day: Int) -> Period { Period { first: DayNumber(day), last: DayNumber(day) } }

// Person 1's claims, each of which is granted from day 0, and then loses one odd day after another.
fn broken_up(claims: Int, suspensions_each: Int, periods_each: Int) -> CaseFile {
  made = Stamp { made_by: "bo", made_at: Moment.epoch() }
  application = Application {
    claimant_id: 1,
    kind: :derived,
    relationship: :parent,
    documents: AsText([]),
  }

  granted: List<Period> = [Period { first: 0, last: 1_000_000 }]
  var file = CaseFile {}
  for id in 0..claims {
    file.claims[id] = Claim { application, entered: made, status: :suspended }
    file.decisions[id] = Decision { periods: AsText(granted), reasons: "why", made }
    for n in 0..suspensions_each {
      taken = List.filled_by(periods_each, i => one_day(2 * (n * periods_each + i) + 1))
      file.followups.push(Followup {
        claim_id: id,
        kind: :suspended(:by_hand(forfeited: [])),
        periods: taken,
        reasons: "why",
        made,
      })
    }
  }

  file
}

// A test's CPU time is counted in steps, so this doesn't depend on the machine.
test "points take at most 250 ms to work out, whichever way a history grows" {
  (claims, suspensions, taken) = each((20_000, 1, 1), (1, 20_000, 1), (1, 1, 20_000), (30, 30, 30))
  file = broken_up(claims, suspensions, taken)
  found = tasks.isolated(limits: tasks.Limits { cpu: :total(250ms) }, () => {
    (held(file, 1, 1), held(file, 1, 2))
  })

  expect found == (0, 10)
}
