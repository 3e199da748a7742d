// The rules of adjudication, on plain values. A case file has a veteran's own claims and those that
// derive from them, which is everything that a decision on any one of them depends on.
import json { AsText, Json }
import sql { Row }
import ./periods { Period }

pub type Kind = five_point | disability | derived
pub Kind is Json, Row

pub type Relationship = spouse | parent
pub Relationship is Json, Row

// It follows the latest entry in the claim's history.
pub type Status = pending | granted | denied | suspended
pub Status is Json, Row

pub type Line = Text where not it.is_blank() and it.char_count() <= 200

// `location` says where the office keeps it.
pub data Document is Json { title: Line, location: Line, covers: Period }

// Who did something, and when.
pub data Stamp is Row { made_by: Text, made_at: Moment }

// A claim as it was entered.
pub data Application is Row {
  claimant_id: Int,
  kind: Kind,
  relationship: Relationship?,
  documents: AsText<List<Document>>,
}

pub data Claim is Row { application: Application, entered: Stamp, status: Status }

pub type Reasons = Text where not it.is_blank() and it.char_count() <= 4_000

// A grant or a denial. A denial is one that grants no periods.
pub data Decision is Row { periods: AsText<List<Period>>, reasons: Reasons, made: Stamp }

pub fn Decision.is_grant(self) -> Bool { not @periods.value.is_empty() }

// Both maps are by the claim's id, so a claim has at most one decision.
pub data CaseFile { claims: Map<Int, Claim> = Map(), decisions: Map<Int, Decision> = Map() }

pub type Granted = List<Period>
  where 1 <= it.size <= 10 and periods.are_in_order(it),
    "must be 1 to 10 periods, in order and not overlapping"

pub type Command =
  | enter(id: Int, Application)
  | grant(id: Int, Granted, Reasons)
  | deny(id: Int, Reasons)

pub type Refusal = file_full | no_such_claim | own_entry | already_decided | not_documented

// Every change loads the whole file, so it can't grow without limit.
const max_claims = 100

// The one way that a file changes.
pub fn CaseFile.apply(edit self, command: Command, stamp: Stamp) {
  claim if fails { identical(self, old self) }

  // **History is never rewritten.** Only a claim's status ever changes.
  claim every id, before in old @claims {
    @claims.get(id) is some(after) and after == Claim { ..before, status: after.status }
  }

  claim every id, before in old @decisions { @decisions.get(id) == before }

  // **Whatever is new says who made it, and when.**
  claim every id, filed in @claims { (old @claims).has(id) or filed.entered == stamp }
  claim every id, decision in @decisions { (old @decisions).has(id) or decision.made == stamp }

  // **Nobody decides a claim that they entered.**
  claim every id, decision in @decisions {
    (old @decisions).has(id)
      or (@claims.get(id) is some(filed) and filed.entered.made_by != decision.made.made_by)
  }

  match command {
    :enter(id, application) => @enter(id, application, stamp)
    :grant(id, granted, reasons) => @grant(id, granted, reasons, stamp)
    :deny(id, reasons) => @deny(id, reasons, stamp)
  }
}

fn CaseFile.enter(edit self, id: Int, application: Application, stamp: Stamp) {
  if @claims.size >= max_claims { fail Refusal.file_full }
  if @claims.has(id) { panic("a new claim's id is in use") }
  @claims[id] = Claim { application, entered: stamp, status: :pending }
}

fn CaseFile.grant(edit self, id: Int, granted: Granted, reasons: Reasons, stamp: Stamp) {
  @check_may_decide(id, stamp)
  documented = @claims[id].application.documents.value.map(document => document.covers)
  if not periods.without(granted, documented).is_empty() { fail Refusal.not_documented }

  @decisions[id] = Decision { periods: AsText(granted), reasons, made: stamp }
  @claims[id].status = :granted
}

fn CaseFile.deny(edit self, id: Int, reasons: Reasons, stamp: Stamp) {
  @check_may_decide(id, stamp)
  @decisions[id] = Decision { periods: AsText([]), reasons, made: stamp }
  @claims[id].status = :denied
}

fn CaseFile.check_may_decide(self, id: Int, stamp: Stamp) {
  filed = @claims.get(id) else fail Refusal.no_such_claim
  if filed.entered.made_by == stamp.made_by { fail Refusal.own_entry }
  if @decisions.has(id) { fail Refusal.already_decided }
}
