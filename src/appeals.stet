// Appeals, and the rulings that close them.
part of case_file

// ## Terms for the claims

spec fn count_of(file: CaseFile, id: Int, kind: FollowupKind) -> Int {
  file.followups.count(each => each.claim_id == id and each.kind == kind)
}

spec fn is_appealed(file: CaseFile, id: Int) -> Bool {
  count_of(file, id, :appealed) > count_of(file, id, :upheld) + count_of(file, id, :revised)
}

spec fn has_appealed(file: CaseFile, id: Int, by: Str) -> Bool {
  any each in file.followups {
    each.claim_id == id and each.made.made_by == by and each.kind == :appealed
  }
}

spec fn has_judged(file: CaseFile, id: Int, by: Str) -> Bool {
  (file.decisions.get(id) is some(decision) and decision.made.made_by == by)
    or any each in file.followups {
      each.claim_id == id
        and each.made.made_by == by
        and (each.kind == :revised or (each.kind == :suspended and each.caused_by is none))
    }
}

// These three give the first cause that there is to refuse an appeal or a ruling.
spec fn bar_to_appeal(file: CaseFile, id: Int) -> Refusal? {
  if not file.claims.has(id) { return :no_such_claim }
  if not file.decisions.has(id) { return :not_decided }
  if is_appealed(file, id) { return :appeal_open }
  if count_of(file, id, :appealed) >= 2 { return :too_many_appeals }
  none
}

spec fn bar_to_ruling(file: CaseFile, id: Int, by: Str) -> Refusal? {
  filed = file.claims.get(id) else return :no_such_claim
  if filed.entered.made_by == by { return :own_entry }
  if has_appealed(file, id, by) { return :own_appeal }
  if has_judged(file, id, by) { return :own_decision }
  if not is_appealed(file, id) { return :no_appeal }
  none
}

spec fn bar_to_revision(file: CaseFile, id: Int, revised: [Period], by: Str) -> Refusal? {
  if bar_to_ruling(file, id, by) is some(refusal) { return refusal }
  if not is_documented(documents_of(file, id), revised) { return :not_documented }
  if is_derived(file, id) and veteran_holds_some(file, revised) { return :veteran_holds_preference }
  none
}

// The documents of the claim and of all its appeals.
spec fn documents_of(file: CaseFile, id: Int) -> [Document] {
  filed = file.claims.get(id) else return []
  appeals = file.followups.filter(each => each.claim_id == id and each.kind == :appealed)
  filed.application.documents.value + appeals.flat_map(each => each.documents.value)
}

// ## Appealing

pub type LateDocuments = List<Document> where it.size <= 5

const max_appeals = 2  // of one claim

fn CaseFile.count(self, id: Int, kind: FollowupKind) -> Int {
  @followups.count(each => each.claim_id == id and each.kind == kind)
}

fn CaseFile.has_open_appeal(self, id: Int) -> Bool {
  claim result == is_appealed(self, id)

  @count(id, :appealed) > @count(id, :upheld) + @count(id, :revised)
}

fn CaseFile.appeal(edit self, id: Int, late: LateDocuments, reasons: Reasons, stamp: Stamp) {
  if not @claims.has(id) { fail Refusal.no_such_claim }
  if not @decisions.has(id) { fail Refusal.not_decided }
  if @has_open_appeal(id) { fail Refusal.appeal_open }
  if @count(id, :appealed) >= max_appeals { fail Refusal.too_many_appeals }
  @record(Followup { claim_id: id, kind: :appealed, reasons, made: stamp, documents: AsText(late) })
}

// ## Ruling

// An empty list denies the claim.
pub type Revised = List<Period>
  where it.size <= 10 and periods.are_in_order(it),
    "must be at most 10 periods, in order and not overlapping"

fn CaseFile.uphold(edit self, id: Int, reasons: Reasons, stamp: Stamp) {
  @check_may_rule(id, stamp)
  @record(Followup { claim_id: id, kind: :upheld, reasons, made: stamp })
}

fn CaseFile.revise(edit self, id: Int, revised: Revised, reasons: Reasons, stamp: Stamp) {
  @check_may_rule(id, stamp)
  @check_dates(id, revised, @all_documents(id))
  @record(Followup { claim_id: id, kind: :revised, reasons, made: stamp, periods: AsText(revised) })
  if @claims[id].application.kind != :derived {
    @suspend_derived(revised, id, stamp)
    @restore_derived(id, stamp)
  }
}

fn CaseFile.all_documents(self, id: Int) -> List<Document> {
  claim result == documents_of(self, id)

  var documents = copy @claims[id].application.documents.value
  for each in @followups {
    if each.claim_id == id and each.kind == :appealed { documents.extend(each.documents.value) }
  }

  documents
}

fn CaseFile.check_may_rule(self, id: Int, stamp: Stamp) {
  claim if succeeds { bar_to_ruling(self, id, stamp.made_by) is none }
  claim if fails refusal { bar_to_ruling(self, id, stamp.made_by) == refusal }

  @check_entered_by_another(id, stamp)
  by = stamp.made_by
  if @followups.any(
    each => each.claim_id == id and each.made.made_by == by and each.kind == :appealed
  ) {
    fail Refusal.own_appeal
  }

  decided = @decisions.get(id) is some(decision) and decision.made.made_by == by
  if decided
      or @followups.any(
        each => each.claim_id == id and each.made.made_by == by and each.is_judgment()
      ) {
    fail Refusal.own_decision
  }

  if not @has_open_appeal(id) { fail Refusal.no_appeal }
}

// Whether someone judged which dates this claim should have.
fn Followup.is_judgment(self) -> Bool {
  @kind == :revised or (@kind == :suspended and @caused_by is none)
}
