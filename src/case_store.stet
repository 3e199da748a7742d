// Keeps case files in the database. Every write to a claim goes through `change`.
import error
import sql { Row }
import server/db { Db, Tx }
import server/db_group
import ./access { Adjudicator }
import ./case_file { CaseFile, Claim, Command, Decision, Refusal, Stamp, Suspension, is_sound }

fn tables_of(edit file: CaseFile, edit tables: db_group.Tables) {
  tables.rows("claim (veteran_id, id)", edit file.claims)
  tables.rows("decision (veteran_id, claim_id)", edit file.decisions)
  tables.rows("suspension (veteran_id, id)", edit file.suspensions)
}

pub fn new_claim_id(edit tx: Tx) -> Int { db_group.next_id(edit tx, "claim (id)") }

// Runs the command on the veteran's file in the caller's name, and returns the file as it's now
// stored. Changes to one file take turns.
pub fn change(me: Adjudicator, edit tx: Tx, veteran_id: Int, command: Command) -> CaseFile {
  claim never uses Db.write except [save]

  // **It saves this command, once, with the caller's id and the time.**
  claim if succeeds { save returned _ }
  claim before save(_, whose, what, stamp) {
    not save called
      and whose == veteran_id
      and what == command
      and stamp.made_by == me.caller.id
      and last Clock.now returned stamp.made_at
  }

  // Wait for our turn before reading the clock, or a suspension could be dated before its grant.
  claim before Clock.now() { wait_for_turn(veteran_id: veteran_id) returned _ }

  wait_for_turn(me, edit tx, veteran_id)
  save(edit tx, veteran_id, command, Stamp { made_by: me.caller.id, made_at: Clock.now() })
}

fn wait_for_turn(me: Adjudicator, edit tx: Tx, veteran_id: Int) {
  _ = tx.one<Int>("select id from {access.people(me)} where id = {veteran_id} for no key update")
}

fn save(edit tx: Tx, veteran_id: Int, command: Command, stamp: Stamp) -> CaseFile {
  claim never uses Db.write except [db_group.update]
  claim db_group.update.calls.size <= 1
  claim if succeeds { db_group.update returned _ }

  key = db_group.key(["{veteran_id}"])
  (_, saved) = db_group.update(
    edit tx,
    key,
    CaseFile {},
    tables_of,
    _ => true,  // The rules are proved below, and the database checks them at the commit.
    file => {
      claim if is_sound(old file) { is_sound(file) }

      // **What's saved is just what `apply` made of the loaded file,** so all of its claims hold.
      claim CaseFile.apply.calls.size == 1
      claim before CaseFile.apply(loaded, what, by) {
        identical(loaded, old file) and what == command and by == stamp
      }

      claim every CaseFile.apply(left, _, _) returned _ { succeeds and identical(file, left) }
      claim if succeeds { CaseFile.apply never failed }

      file.apply(command, stamp) catch refusal { fail error_for(refusal) }
    },
  )

  saved
}

fn error_for(refusal: Refusal) -> error.Error {
  match refusal {
    :no_such_claim => error.not_found()
    :own_entry => error.forbidden("you entered this claim", code: "own_entry")
    :file_full => error.conflict(
      "the veteran's file is at its limit of {case_file.max_claims} claims",
      code: "file_full",
    )
    :too_many_derived => error.conflict(
      "the veteran's file is at its limit of {case_file.max_derived_claims} derived claims",
      code: "file_full",
    )
    :already_decided => error.conflict("the claim has been decided", code: "already_decided")
    :not_documented => error.conflict("a date has no document", code: "not_documented")
    :veteran_holds_preference => error.conflict(
      "the veteran holds preference on some of the dates",
      code: "veteran_holds_preference",
    )
    :not_in_force => error.conflict("the claim isn't in force then", code: "not_in_force")
    :too_many_suspensions =>
      error.conflict("the claim can take no more suspensions", code: "too_many_suspensions")
  }
}

// Fails with 404 if there's no such claim.
pub fn veteran_of(me: Adjudicator, edit tx: Tx, id: Int) -> Int {
  error.found(tx.one<Int>("select veteran_id from {access.claims(me)} where id = {id}"))
}

data ClaimRow is Row { id: Int, value: Claim }
data DecisionRow is Row { claim_id: Int, value: Decision }
data SuspensionRow is Row { id: Int, value: Suspension }

// Returns a file that has only these claims, to read.
pub fn read(me: Adjudicator, edit tx: Tx, ids: [Int]) -> CaseFile {
  claims = tx.all<ClaimRow>("select * from {access.claims(me)} where id = any({ids})")
  decisions =
    tx.all<DecisionRow>("select * from {access.decisions(me)} where claim_id = any({ids})")
  suspensions = tx.all<SuspensionRow>(
    "select * from {access.suspensions(me)} where claim_id = any({ids}) order by id"
  )
  CaseFile {
    claims: Map.of(claims, row => (row.id, row.value)),
    decisions: Map.of(decisions, row => (row.claim_id, row.value)),
    suspensions: Map.of(suspensions, row => (row.id, row.value)),
  }
}

// Like `read`, for one person's claims, which may come from several veterans' files.
pub fn read_claims_of(me: Adjudicator, edit tx: Tx, claimant_id: Int) -> CaseFile {
  ids = tx.all<Int>("select id from {access.claims(me)} where claimant_id = {claimant_id}")
  read(me, edit tx, ids)
}
