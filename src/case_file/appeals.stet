// Appeals, and the rulings that close them.
part of case_file

// ## Appealing

pub type LateDocuments = List<Document> where it.size <= 5

const max_appeals = 2  // of one claim

fn CaseFile.count(self, id: Int, kind: FollowupKind) -> Int {
  @followups.count(each => each.claim_id == id and each.kind == kind)
}

fn CaseFile.has_open_appeal(self, id: Int) -> Bool {
  claim result == is_appealed(self, id)

  @count(id, :appealed) > @count(id, :upheld) + @count(id, :revised)
}

fn CaseFile.appeal(edit self, id: Int, late: LateDocuments, reasons: Reasons, stamp: Stamp) {
  claim keeps_days(old self, self)
  claim keeps_rules(old self, self)

  if not @claims.has(id) { fail Refusal.no_such_claim }
  if not @decisions.has(id) { fail Refusal.not_decided }
  if @has_open_appeal(id) { fail Refusal.appeal_open }
  if @count(id, :appealed) >= max_appeals { fail Refusal.too_many_appeals }
  @record(Followup { claim_id: id, kind: :appealed, reasons, made: stamp, documents: late })
}

// ## Ruling

// An empty list denies the claim.
pub type Revised = List<Period>
  where it.size <= 10 and periods.are_in_order(it),
    "must be at most 10 periods, in order and not overlapping"

fn CaseFile.uphold(edit self, id: Int, reasons: Reasons, stamp: Stamp) {
  claim keeps_days(old self, self)
  claim keeps_rules(old self, self)

  @check_may_rule(id, stamp)
  @record(Followup { claim_id: id, kind: :upheld, reasons, made: stamp })
}

fn CaseFile.revise(
  edit self,
  id: Int,
  revised: Revised,
  reasons: Reasons,
  overrule: Bool,
  stamp: Stamp,
) {
  claim if fails refusal {
    identical(self, old self)
      and bar_to_revision(old self, id, revised, overrule, stamp.made_by) == refusal
  }

  claim if succeeds {
    bar_to_revision(old self, id, revised, overrule, stamp.made_by) is none
  }

  claim keeps_rules(old self, self)
  claim only_follows_up(old self, self, stamp)
  claim if succeeds and is_linked(old self) { has_revised_days(old self, self, id, revised) }
  claim if succeeds and is_linked(old self) {
    every other: Int, day: Int {
      is_lost(self, other, day) == is_lost_after_revision(old self, self, id, other, day)
    }
  }

  claim if succeeds and is_linked(old self) {
    every other: Int {
      given_to(self, other) == if other == id { revised } else { given_to(old self, other) }
    }
  }

  claim if succeeds {
    @followups.get((old @followups).size) is some(added) and added.kind == :revised
  }

  claim adds_each_once(added_to(old self, self))
  claim every added in added_to(old self, self) {
    not is_linked(old self) or revision_calls_for(old self, self, id, revised, reasons, added)
  }

  @check_may_rule(id, stamp)
  @check_dates(id, revised, @all_documents(id))
  if not overrule and periods.meet(revised, @days_suspended_during_appeal(id)) {
    fail Refusal.suspended_during_appeal
  }

  @record(Followup { claim_id: id, kind: :revised, reasons, made: stamp, periods: revised })
  spec recorded = self
  prove if is_linked(old self) {
    every day: Int {
      is_in_force(self, id, day) == covers(revised, day) and not is_lost(self, id, day)
    }
  }

  if @claims[id].application.kind != :derived {
    @suspend_derived(revised, id, stamp)
    spec suspended = self
    proof follows_up_in_turn(old self, recorded, suspended, stamp)
    @restore_derived(@veterans_days(), id, stamp)
    proof follows_up_in_turn(old self, suspended, self, stamp)

    // Restoring leaves the veteran's days alone, and they include all that was just suspended.
    prove every day: Int { veteran_holds(self, day) == veteran_holds(suspended, day) }
    prove if is_linked(old self) {
      every day: Int {
        if covers(revised, day) {
          is_in_force(suspended, id, day) and veteran_holds(suspended, day)
        }
      }
    }

    prove if is_linked(old self) {
      every other: Int, day: Int {
        other == id
          or veteran_holds(self, day)
          or is_lost(suspended, other, day) == is_lost(old self, other, day)
      }
    }

    prove if is_linked(old self) {
      every added in added_to(suspended, self) {
        added.claim_id != id and revision_calls_for(old self, self, id, revised, reasons, added)
      }
    }

    prove every added in added_to(recorded, suspended) {
      revision_calls_for(old self, self, id, revised, reasons, added)
    }
  }

  prove if is_linked(old self) and is_exclusive(old self) { is_exclusive(self) } by {
    revision_keeps_rules(old self, self, id, revised, stamp)
  }
}

fn CaseFile.all_documents(self, id: Int) -> List<Document> {
  claim result == documents_of(self, id)

  var documents = copy @claims[id].application.documents.value
  for each in @followups {
    if each.claim_id == id and each.kind == :appealed { documents.extend(each.documents) }
  }

  documents
}

fn CaseFile.check_may_rule(self, id: Int, stamp: Stamp) {
  claim if succeeds { bar_to_ruling(self, id, stamp.made_by) is none }
  claim if succeeds { not had_a_hand(self, id, stamp.made_by) }
  claim if succeeds and is_linked(self) { @decisions.has(id) }
  claim if fails refusal { bar_to_ruling(self, id, stamp.made_by) == refusal }

  @check_entered_by_another(id, stamp)
  by = stamp.made_by
  if @followups.any(
    each => each.claim_id == id and each.made.made_by == by and each.kind == :appealed
  ) {
    fail Refusal.own_appeal
  }

  decided = @decisions.get(id) is some(decision) and decision.made.made_by == by
  if decided
      or @followups.any(
        each => each.claim_id == id and each.made.made_by == by and each.is_judgment()
      ) {
    fail Refusal.own_decision
  }

  if not @has_open_appeal(id) { fail Refusal.no_appeal }
}

// Whether someone judged which dates this claim should have.
fn Followup.is_judgment(self) -> Bool { @kind == :revised or @is_suspension_by_hand() }

// ## Terms for the claims

spec fn count_of(file: CaseFile, id: Int, kind: FollowupKind) -> Int {
  file.followups.count(each => each.claim_id == id and each.kind == kind)
}

spec fn is_appealed(file: CaseFile, id: Int) -> Bool {
  count_of(file, id, :appealed) > count_of(file, id, :upheld) + count_of(file, id, :revised)
}

spec fn has_appealed(file: CaseFile, id: Int, by: Str) -> Bool {
  any each in file.followups {
    each.claim_id == id and each.made.made_by == by and each.kind == :appealed
  }
}

spec fn has_judged(file: CaseFile, id: Int, by: Str) -> Bool {
  (file.decisions.get(id) is some(decision) and decision.made.made_by == by)
    or any each in file.followups {
      each.claim_id == id
        and each.made.made_by == by
        and (each.kind == :revised or is_by_hand(each))
    }
}

// Whether they've done anything to the claim itself, apart from upholding it. Whoever made a lift
// counts by the suspension that they lifted.
spec fn had_a_hand(file: CaseFile, id: Int, by: Str) -> Bool {
  (file.claims.get(id) is some(filed) and filed.entered.made_by == by)
    or (file.decisions.get(id) is some(decision) and decision.made.made_by == by)
    or any each in file.followups {
      each.claim_id == id
        and each.made.made_by == by
        and each.kind is not :upheld | :lifted | :suspended(:for_veteran(_)) | :restored(_)
    }
}

// These three give the first cause that there is to refuse an appeal or a ruling.
spec fn bar_to_appeal(file: CaseFile, id: Int) -> Refusal? {
  if not file.claims.has(id) { return :no_such_claim }
  if not file.decisions.has(id) { return :not_decided }
  if is_appealed(file, id) { return :appeal_open }
  if count_of(file, id, :appealed) >= 2 { return :too_many_appeals }
  none
}

spec fn bar_to_ruling(file: CaseFile, id: Int, by: Str) -> Refusal? {
  filed = file.claims.get(id) else return :no_such_claim
  if filed.entered.made_by == by { return :own_entry }
  if has_appealed(file, id, by) { return :own_appeal }
  if has_judged(file, id, by) { return :own_decision }
  if not is_appealed(file, id) { return :no_appeal }
  none
}

spec fn bar_to_revision(
  file: CaseFile,
  id: Int,
  revised: [Period],
  overrule: Bool,
  by: Str,
) -> Refusal? {
  if bar_to_ruling(file, id, by) is some(refusal) { return refusal }
  if not is_documented(documents_of(file, id), revised) { return :not_documented }
  if is_derived(file, id) and veteran_holds_some(file, revised) { return :veteran_holds_preference }
  if not overrule and any day: Int {
    covers(revised, day) and is_suspended_since(file, id, :appealed, day)
  } {
    return :suspended_during_appeal
  }

  none
}

// The documents of the claim and of all its appeals.
spec fn documents_of(file: CaseFile, id: Int) -> [Document] {
  filed = file.claims.get(id) else return []
  appeals = file.followups.filter(each => each.claim_id == id and each.kind == :appealed)
  filed.application.documents.value + appeals.flat_map(each => each.documents)
}

spec fn has_revised_days(before: CaseFile, after: CaseFile, id: Int, revised: [Period]) -> Bool {
  every other: Int, day: Int {
    is_in_force(after, other, day)
      == if other == id {
        covers(revised, day)
      } else if is_own(before, id) and is_derived(before, other) {
        (is_in_force(before, other, day) and not covers(revised, day))
          or (is_lost(before, other, day) and not veteran_holds(after, day))
      } else {
        is_in_force(before, other, day)
      }
  }
}

spec fn is_lost_after_revision(
  before: CaseFile,
  after: CaseFile,
  revised: Int,
  id: Int,
  day: Int,
) -> Bool {
  id != revised
    and is_lost_or_taken(before, after, id, day)
    and not (is_own(before, revised) and is_derived(before, id) and not veteran_holds(after, day))
}

spec fn revision_calls_for(
  before: CaseFile,
  after: CaseFile,
  id: Int,
  revised: [Period],
  reasons: Str,
  added: Followup,
) -> Bool {
  match added.kind {
    :revised => added.claim_id == id and added.periods == revised and added.reasons == reasons
    :suspended(_) => is_own(before, id) and is_caused_by(before, id, revised, added)
    :restored(_) => is_own(before, id) and is_restoration(before, id, added) and every day: Int {
      covers(added.periods, day)
        == (is_lost(before, added.claim_id, day) and not veteran_holds(after, day))
    }
    :appealed | :upheld | :lifted => false
  }
}
