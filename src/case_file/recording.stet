// Adding a followup to a file.
part of case_file

// Adds the followup, and brings its claim's status up to date. Every followup is added here.
//
// Most terms are defined by recursion over the whole history. These claims say what one more
// followup does to each of them, so that a command's proof doesn't have to work that out again.
fn CaseFile.record(edit self, followup: Followup) {
  // The history gains just this followup, and the statuses still follow it.
  claim @followups == old @followups + [followup]
  claim added_to(old self, self) == [followup]
  claim if @decisions.has(followup.claim_id) or not is_linked(old self) {
    only_follows_up(old self, self, followup.made)
  }

  claim if statuses_follow_history(old self) { statuses_follow_history(self) }

  // Appealing and upholding change no days, and nothing changes another claim's.
  claim if followup.kind is :appealed | :upheld { keeps_days(old self, self) }
  claim every other: Int, day: Int {
    other == followup.claim_id
      or (is_in_force(self, other, day) == is_in_force(old self, other, day)
        and is_lost(self, other, day) == is_lost(old self, other, day))
  }

  // Only a revision changes the days that its claim was given.
  claim every other: Int {
    given_to(self, other)
      == if other == followup.claim_id and followup.kind == :revised and @decisions.has(other) {
        followup.periods
      } else {
        given_to(old self, other)
      }
  }

  // Its claim now has something to lift just if this is a suspension by hand.
  claim every other: Int {
    liftable(self, other)
      == if other != followup.claim_id {
        liftable(old self, other)
      } else if is_by_hand(followup) {
        some(followup)
      } else {
        none
      }
  }

  // A revision ends all of its claim's suspensions by hand, and a lift ends the latest. Any other
  // followup leaves them standing, beyond the reach of a lift, and a suspension by hand adds its
  // own.
  claim every other: Int, day: Int {
    was = is_suspended_since(old self, other, :revised, day)
    (is_suspended_since(self, other, :revised, day), outlasts_lift(self, other, day))
      == if other != followup.claim_id {
        (was, outlasts_lift(old self, other, day))
      } else {
        match followup.kind {
          :revised => (false, false)
          :lifted => (outlasts_lift(old self, other, day), outlasts_lift(old self, other, day))
          else =>
            (was or is_liftable(self, other, day) or is_forfeit_liftable(self, other, day), was)
        }
      }
  }

  id = followup.claim_id
  @followups.push(followup)
  @claims[id].status = @status_of(id)
}

// ## Terms for what a change adds, and what it leaves alone

// The followups that a change has added.
spec fn added_to(before: CaseFile, after: CaseFile) -> [Followup] {
  after.followups[min(before.followups.size, after.followups.size)..]
}

// No claim has gained two followups, unless they're a suspension and then a restoration.
spec fn adds_each_once(added: [Followup]) -> Bool {
  every i in 0..added.size {
    every j in i + 1..added.size {
      added[i].claim_id != added[j].claim_id
        or (added[i].kind is :suspended(_) and added[j].kind is :restored(_))
    }
  }
}

// Nothing differs but statuses, and new followups of decided claims that bear this stamp.
spec fn only_follows_up(before: CaseFile, after: CaseFile, stamp: Stamp) -> Bool {
  identical(after.decisions, before.decisions)
    and after.followups.starts_with(before.followups)
    and count_derived(after) == count_derived(before)
    and (every id, _ in after.claims { before.claims.has(id) })
    and (every id, was in before.claims {
      after.claims.get(id) is some(now)
        and now.application == was.application
        and now.entered == was.entered
    })
    and (every added in added_to(before, after) {
      added.made == stamp and (before.decisions.has(added.claim_id) or not is_linked(before))
    })
}

spec fn keeps_days(before: CaseFile, after: CaseFile) -> Bool {
  every id: Int, day: Int {
    is_in_force(after, id, day) == is_in_force(before, id, day)
      and is_lost(after, id, day) == is_lost(before, id, day)
      and covers(given_to(after, id), day) == covers(given_to(before, id), day)
  }
}
