// The rules of adjudication, on plain values. A case file has a veteran's own claims and those that
// derive from them, which is everything that a decision on any one of them depends on.
import json { AsText, Json }
import sql { Row }
import ./periods { Period }

pub type Kind = five_point | disability | derived
pub Kind is Json, Row

pub type Relationship = spouse | parent
pub Relationship is Json, Row

// It follows the latest entry in the claim's history.
pub type Status = pending | granted | denied | suspended
pub Status is Json, Row

pub type Line = Text where not it.is_blank() and it.char_count() <= 200

// `location` says where the office keeps it.
pub data Document is Json { title: Line, location: Line, covers: Period }

// Who did something, and when.
pub data Stamp is Row { made_by: Text, made_at: Moment }

// A claim as it was entered.
pub data Application is Row {
  claimant_id: Int,
  kind: Kind,
  relationship: Relationship?,
  documents: AsText<List<Document>>,
}

pub data Claim is Row { application: Application, entered: Stamp, status: Status }

pub data CaseFile { claims: Map<Int, Claim> = Map() }

pub type Command = enter(id: Int, Application)

pub type Refusal = file_full

// Every change loads the whole file, so it can't grow without limit.
const max_claims = 100

// The one way that a file changes.
pub fn CaseFile.apply(edit self, command: Command, stamp: Stamp) {
  // A claim stays as it was entered.
  claim every id, before in old @claims {
    @claims.get(id) is some(after)
      and after.application == before.application
      and after.entered == before.entered
  }

  // A new claim records who entered it, and when.
  claim every id, after in @claims { (old @claims).has(id) or after.entered == stamp }

  match command {
    :enter(id, application) => @enter(id, application, stamp)
  }
}

fn CaseFile.enter(edit self, id: Int, application: Application, stamp: Stamp) {
  if @claims.size >= max_claims { fail Refusal.file_full }
  if @claims.has(id) { panic("a new claim's id is in use") }
  @claims[id] = Claim { application, entered: stamp, status: :pending }
}
