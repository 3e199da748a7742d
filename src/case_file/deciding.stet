// Entering a claim, and granting or denying it.
part of case_file

// ## Entering

// Every change loads all of a file's claims, so it can't grow without limit. What a grant, a
// revision or a lift does to derived claims is never refused, and the limits on claims, appeals and
// lifts bound that.
pub const max_claims = 100
pub const max_derived_claims = 50  // so that there's room for the veteran's own

fn CaseFile.enter(edit self, id: Int, application: Application, stamp: Stamp) {
  claim keeps_days(old self, self)
  claim keeps_rules(old self, self)

  if @claims.size >= max_claims { fail Refusal.file_full }
  derived = maps.count(@claims, filed => filed.application.kind == :derived)
  if application.kind == :derived and derived >= max_derived_claims {
    fail Refusal.too_many_derived
  }

  if @claims.has(id) { panic("a new claim's id is in use") }
  @claims[id] = Claim { application, entered: stamp, status: :pending }
}

// ## Deciding

pub type Granted = List<Period>
  where 1 <= it.size <= 10 and periods.are_in_order(it),
    "must be 1 to 10 periods, in order and not overlapping"

fn CaseFile.grant(edit self, id: Int, granted: Granted, reasons: Reasons, stamp: Stamp) {
  claim if succeeds and is_linked(old self) { has_granted_days(old self, self, id, granted) }
  claim if is_linked(old self) {
    every other: Int, day: Int {
      is_lost(self, other, day) == is_lost_or_taken(old self, self, other, day)
    }
  }

  claim keeps_rules(old self, self)
  claim every added in added_to(old self, self) {
    is_own(old self, id) and is_caused_by(old self, id, granted, added)
  }

  @check_may_decide(id, stamp)
  @check_dates(id, granted, @claims[id].application.documents.value)
  @decisions[id] = Decision { periods: AsText(granted), reasons, made: stamp }
  @claims[id].status = :granted
  prove if is_linked(old self) {
    every day: Int { is_in_force(self, id, day) == covers(granted, day) }
  }

  prove if is_linked(old self) { given_to(self, id) == granted and not is_appealed(self, id) }
  prove every other: Int, day: Int {
    other == id or is_in_force(self, other, day) == is_in_force(old self, other, day)
  }

  prove if is_linked(old self) and statuses_follow_history(old self) {
    statuses_follow_history(self)
  }

  if @claims[id].application.kind != :derived { @suspend_derived(granted, id, stamp) }
}

fn CaseFile.deny(edit self, id: Int, reasons: Reasons, stamp: Stamp) {
  claim if is_linked(old self) { keeps_days(old self, self) }
  claim keeps_rules(old self, self)

  @check_may_decide(id, stamp)
  @decisions[id] = Decision { periods: AsText([]), reasons, made: stamp }
  @claims[id].status = :denied
}

fn CaseFile.check_may_decide(self, id: Int, stamp: Stamp) {
  @check_entered_by_another(id, stamp)
  if @decisions.has(id) { fail Refusal.already_decided }
}

// ## Checks that other commands make too

fn CaseFile.check_entered_by_another(self, id: Int, stamp: Stamp) {
  filed = @claims.get(id) else fail Refusal.no_such_claim
  if filed.entered.made_by == stamp.made_by { fail Refusal.own_entry }
}

fn CaseFile.check_dates(self, id: Int, wanted: [Period], documents: [Document]) {
  if not documents_cover(documents, wanted) { fail Refusal.not_documented }
  @check_free_of_veteran(id, wanted)
}

fn documents_cover(documents: [Document], granted: [Period]) -> Bool {
  claim result == is_documented(documents, granted)

  periods.are_within(granted, documents.map(document => document.covers))
}

fn CaseFile.check_free_of_veteran(self, id: Int, wanted: [Period]) {
  if @claims[id].application.kind == :derived and @veteran_holds_any(wanted) {
    fail Refusal.veteran_holds_preference
  }
}

// ## Terms for the claims

spec fn count_derived(file: CaseFile) -> Int {
  maps.count(file.claims, filed => filed.application.kind == :derived)
}

spec fn count_own(file: CaseFile) -> Int { file.claims.size - count_derived(file) }

spec fn bars_deciding(file: CaseFile, id: Int, by: Str, refusal: Refusal) -> Bool {
  bars_acting(file, id, by, refusal) or (refusal == :already_decided and file.decisions.has(id))
}

spec fn bars_acting(file: CaseFile, id: Int, by: Str, refusal: Refusal) -> Bool {
  match file.claims.get(id) {
    none => refusal == :no_such_claim
    some(filed) => refusal == :own_entry and filed.entered.made_by == by
  }
}

spec fn is_documented(documents: [Document], granted: [Period]) -> Bool {
  every day: Int {
    if covers(granted, day) {
      any document in documents { document.covers.first <= day <= document.covers.last }
    }
  }
}

spec fn has_granted_days(before: CaseFile, after: CaseFile, id: Int, granted: [Period]) -> Bool {
  every other: Int, day: Int {
    is_in_force(after, other, day)
      == if other == id {
        covers(granted, day)
      } else {
        is_in_force(before, other, day)
          and not (is_own(before, id) and is_derived(before, other) and covers(granted, day))
      }
  }
}
