// Keeps case files in the database. Every write to a claim goes through `change`.
import error
import sql { Row }
import server/db { Tx }
import server/db_group
import ./access { Adjudicator }
import ./case_file { CaseFile, Claim, Command, Decision, Refusal, Stamp, Suspension }

fn tables_of(edit file: CaseFile, edit tables: db_group.Tables) {
  tables.rows("claim (veteran_id, id)", edit file.claims)
  tables.rows("decision (veteran_id, claim_id)", edit file.decisions)
  tables.rows("suspension (veteran_id, id)", edit file.suspensions)
}

pub fn new_claim_id(edit tx: Tx) -> Int { db_group.next_id(edit tx, "claim (id)") }

// Runs the command on the veteran's file in the caller's name, and returns the file as it's now
// stored. Changes to one file take turns.
pub fn change(me: Adjudicator, edit tx: Tx, veteran_id: Int, command: Command) -> CaseFile {
  // Wait for our turn before reading the clock, or a suspension could be dated before its grant.
  _ = tx.one<Int>("select id from {access.people(me)} where id = {veteran_id} for no key update")
  stamp = Stamp { made_by: me.caller.id, made_at: Clock.now() }

  key = db_group.key(["{veteran_id}"])
  (_, saved) = db_group.update(
    edit tx,
    key,
    CaseFile {},
    tables_of,
    _ => true,  // `apply` is proved to keep the rules, so they aren't tested again.
    file => {
      file.apply(command, stamp) catch refusal { fail error_for(refusal) }
    },
  )

  saved
}

fn error_for(refusal: Refusal) -> error.Error {
  match refusal {
    :no_such_claim => error.not_found()
    :own_entry => error.forbidden("you entered this claim", code: "own_entry")
    :file_full => error.conflict("the veteran's file can hold no more claims", code: "file_full")
    :already_decided => error.conflict("the claim has been decided", code: "already_decided")
    :not_documented => error.conflict("a date has no document", code: "not_documented")
    :veteran_holds_preference => error.conflict(
      "the veteran holds preference on some of the dates",
      code: "veteran_holds_preference",
    )
    :not_in_force => error.conflict("the claim isn't in force then", code: "not_in_force")
    :too_many_suspensions =>
      error.conflict("the claim can take no more suspensions", code: "too_many_suspensions")
  }
}

// Fails with 404 if there's no such claim.
pub fn veteran_of(me: Adjudicator, edit tx: Tx, id: Int) -> Int {
  error.found(tx.one<Int>("select veteran_id from {access.claims(me)} where id = {id}"))
}

data ClaimRow is Row { id: Int, value: Claim }
data DecisionRow is Row { claim_id: Int, value: Decision }
data SuspensionRow is Row { id: Int, value: Suspension }

// Returns a file that has only these claims, to read.
pub fn read(me: Adjudicator, edit tx: Tx, ids: [Int]) -> CaseFile {
  claims = tx.all<ClaimRow>("select * from {access.claims(me)} where id = any({ids})")
  decisions =
    tx.all<DecisionRow>("select * from {access.decisions(me)} where claim_id = any({ids})")
  suspensions = tx.all<SuspensionRow>(
    "select * from {access.suspensions(me)} where claim_id = any({ids}) order by id"
  )
  CaseFile {
    claims: Map.of(claims, row => (row.id, row.value)),
    decisions: Map.of(decisions, row => (row.claim_id, row.value)),
    suspensions: Map.of(suspensions, row => (row.id, row.value)),
  }
}

// Like `read`, for one person's claims, which may come from several veterans' files.
pub fn read_claims_of(me: Adjudicator, edit tx: Tx, claimant_id: Int) -> CaseFile {
  ids = tx.all<Int>("select id from {access.claims(me)} where claimant_id = {claimant_id}")
  read(me, edit tx, ids)
}
