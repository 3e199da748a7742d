// Keeps case files in the database. Every write to a claim goes through `change`.
import error
import sql { Row }
import server/db { Db, Tx }
import server/db_group
import server/http
import ./access { Adjudicator }
import ./case_file { CaseFile, Claim, Command, Decision, Followup, Refusal, Stamp, is_sound }
import ./followup_row { FollowupRow }

// For any route that reads a file. The fullest has 1.6 million periods, which take a development
// build over a second and about 200 MB. The rest is for slower machines, and for someone whose
// points come from several files.
pub const route_limits: http.Options = http.Options { cpu: 10s, memory: 1 << 30 }

// A group is loaded whole, and a file's followups can be too long for that, so they aren't in it.
data Group { claims: Map<Int, Claim> = Map(), decisions: Map<Int, Decision> = Map() }

fn tables_of(edit group: Group, edit tables: db_group.Tables) {
  tables.rows("claim (veteran_id, id)", edit group.claims)
  tables.rows("decision (veteran_id, claim_id)", edit group.decisions)
}

fn Group.as_file(self, followups: [Followup]) -> CaseFile {
  CaseFile { claims: @claims, decisions: @decisions, followups }
}

pub fn new_claim_id(edit tx: Tx) -> Int { db_group.next_id(edit tx, "claim (id)") }

// Runs the command on the veteran's file in the caller's name, and returns the `current` file as
// it's now stored. Changes to one file take turns.
pub fn change(me: Adjudicator, edit tx: Tx, veteran_id: Int, command: Command) -> CaseFile {
  claim never uses Db.write except [save]

  // **It saves this command, once, with the caller's id and the time.**
  claim if succeeds { save returned _ }
  claim before save(_, _, whose, what, stamp) {
    not save called
      and whose == veteran_id
      and what == command
      and stamp.made_by == me.caller.id
      and last Clock.now returned stamp.made_at
  }

  // Wait for our turn before reading the clock, or a suspension could be dated before its grant.
  claim before Clock.now() { wait_for_turn(veteran_id: veteran_id) returned _ }

  wait_for_turn(me, edit tx, veteran_id)
  save(me, edit tx, veteran_id, command, Stamp { made_by: me.caller.id, made_at: Clock.now() })
}

fn wait_for_turn(me: Adjudicator, edit tx: Tx, veteran_id: Int) {
  _ = tx.one<Int>("select id from {access.people(me)} where id = {veteran_id} for no key update")
}

fn save(me: Adjudicator, edit tx: Tx, veteran_id: Int, command: Command, stamp: Stamp) -> CaseFile {
  claim never uses Db.write except [db_group.update, append]
  claim db_group.update.calls.size <= 1 and append.calls.size <= 1
  claim if succeeds { db_group.update returned _ and append returned _ }
  claim before append(_, _, whose, what) {
    whose == veteran_id
      and last db_group.update<Group, List<Followup>> returned saved
      and saved.0 == what
  }

  ids = tx.all<Int>("select id from {access.claims(me)} where veteran_id = {veteran_id}")
  followups = read_followups(me, edit tx, ids, :current)
  key = db_group.key(["{veteran_id}"])
  (added, group_saved) = db_group.update(
    edit tx,
    key,
    Group {},
    tables_of,
    _ => true,  // The rules are proved below, and the database checks them at the commit.
    group => {
      claim if succeeds and is_sound((old group).as_file(followups)) {
        is_sound(group.as_file(followups + result))
      }

      // **What's saved is just what `apply` made of the loaded file,** so all of its claims hold.
      claim CaseFile.apply.calls.size == 1
      claim before CaseFile.apply(loaded, what, by) {
        identical(loaded, (old group).as_file(followups)) and what == command and by == stamp
      }

      claim every CaseFile.apply(left, _, _) returned _ {
        succeeds
          and identical(group.claims, left.claims)
          and identical(group.decisions, left.decisions)
          and followups + result == left.followups
      }

      claim if succeeds { CaseFile.apply never failed }

      var file = group.as_file(followups)
      file.apply(command, stamp) catch refusal { fail error_for(refusal) }
      group = Group { claims: take file.claims, decisions: take file.decisions }
      file.followups.split_off(followups.size)
    },
  )

  append(me, edit tx, veteran_id, added)
  CaseFile {
    claims: take group_saved.claims,
    decisions: take group_saved.decisions,
    followups: followups + added,
  }
}

// They're added one at a time, so that their ids are in this order.
fn append(me: Adjudicator, edit tx: Tx, veteran_id: Int, followups: [Followup]) {
  for each in followups {
    row = followup_row.of(each)
    if row.kind == :suspended {
      tx.execute("""
        insert into {access.suspensions(me)}
          (veteran_id, claim_id, periods, forfeited, reasons, caused_by, made_by, made_at)
        values ({veteran_id}, {row.claim_id}, {row.periods}, {row.forfeited}, {row.reasons},
          {row.caused_by}, {row.made.made_by}, {row.made.made_at})
        """)
    } else {
      tx.execute("""
        insert into {access.corrections(me)}
          (veteran_id, claim_id, kind, periods, caused_by, documents, in_force, still_lost,
            reasons, made_by, made_at)
        values ({veteran_id}, {row.claim_id}, {row.kind}, {row.periods}, {row.caused_by},
          {row.documents}, {row.in_force}, {row.still_lost},
          {row.reasons}, {row.made.made_by}, {row.made.made_at})
        """)
    }
  }
}

fn error_for(refusal: Refusal) -> error.Error {
  match refusal {
    :no_such_claim => error.not_found()
    :own_entry => error.forbidden("you entered this claim", code: "own_entry")
    :own_appeal => error.forbidden("you entered an appeal of this claim", code: "own_entry")
    :own_decision =>
      error.forbidden("you have decided, revised or suspended this claim", code: "own_decision")
    :file_full => error.conflict(
      "the veteran's file is at its limit of {case_file.max_claims} claims",
      code: "file_full",
    )
    :too_many_derived => error.conflict(
      "the veteran's file is at its limit of {case_file.max_derived_claims} derived claims",
      code: "file_full",
    )
    :already_decided => error.conflict("the claim has been decided", code: "already_decided")
    :not_documented => error.conflict("a date has no document", code: "not_documented")
    :veteran_holds_preference => error.conflict(
      "the veteran holds preference on some of the dates",
      code: "veteran_holds_preference",
    )
    :not_in_force => error.conflict("the claim isn't in force then", code: "not_in_force")
    :too_many_suspensions =>
      error.conflict("the claim can take no more suspensions", code: "too_many_suspensions")
    :not_decided => error.conflict("the claim hasn't been decided", code: "not_decided")
    :appeal_open => error.conflict("the claim has an open appeal", code: "appeal_open")
    :too_many_appeals =>
      error.conflict("the claim can take no more appeals", code: "too_many_appeals")
    :no_appeal => error.conflict("the claim has no open appeal", code: "no_appeal")
    :suspended_during_appeal => error.conflict(
      "some of the dates were suspended by hand during the appeal",
      code: "suspended_during_appeal",
    )
    :nothing_to_lift =>
      error.conflict("the claim's last entry isn't a suspension by hand", code: "nothing_to_lift")
    :not_your_suspension =>
      error.forbidden("someone else made the suspension", code: "not_your_suspension")
    :too_many_lifts => error.conflict("the claim can take no more lifts", code: "too_many_lifts")
  }
}

// Fails with 404 if there's no such claim.
pub fn veteran_of(me: Adjudicator, edit tx: Tx, id: Int) -> Int {
  error.found(tx.one<Int>("select veteran_id from {access.claims(me)} where id = {id}"))
}

data ClaimRow is Row { id: Int, value: Claim }
data DecisionRow is Row { claim_id: Int, value: Decision }

// How much of a history to read. Each revision can take or give back thousands of periods on every
// derived claim, so only read the `whole` to show it. `current` leaves out what the veteran's
// claims did to a claim before its latest revision or restoration, which no rule depends on.
pub type Extent = whole | current

// Returns a file that has only these claims, to read.
pub fn read(me: Adjudicator, edit tx: Tx, ids: [Int], extent: Extent) -> CaseFile {
  claims = tx.all<ClaimRow>("select * from {access.claims(me)} where id = any({ids})")
  decisions =
    tx.all<DecisionRow>("select * from {access.decisions(me)} where claim_id = any({ids})")
  CaseFile {
    claims: Map.of(claims, row => (row.id, row.value)),
    decisions: Map.of(decisions, row => (row.claim_id, row.value)),
    followups: read_followups(me, edit tx, ids, extent),
  }
}

// Returns a file that has the claim's whole history, which a `current` one usually has already.
pub fn with_history(me: Adjudicator, edit tx: Tx, take current: CaseFile, id: Int) -> CaseFile {
  is_partial =
    current.followups.any(each => each.claim_id == id and each.kind is :revised | :restored(_))
  if is_partial { read(me, edit tx, [id], :whole) } else { current }
}

fn read_followups(me: Adjudicator, edit tx: Tx, ids: [Int], extent: Extent) -> List<Followup> {
  rows = tx.all<FollowupRow>("""
    select * from (
      select id, claim_id, kind, reasons, made_by, made_at, periods, caused_by, documents,
        in_force, still_lost, null as forfeited
      from {access.corrections(me)} where claim_id = any({ids})
      union all
      select id, claim_id, 'suspended', reasons, made_by, made_at, periods, caused_by, '[]',
        '[]', '[]', forfeited
      from {access.suspensions(me)} where claim_id = any({ids})
    ) followup
    where {extent == :whole} or caused_by is null or id >= (
      select coalesce(max(id), 0) from {access.corrections(me)}
      where claim_id = followup.claim_id and kind in ('revised', 'restored'))
    order by id
    """)

  var followups = List<Followup>()
  for row in take rows { followups.push(row.into_followup()) }
  followups
}

// Like `read`, for one person's claims, which may come from several veterans' files.
pub fn read_claims_of(me: Adjudicator, edit tx: Tx, claimant_id: Int) -> CaseFile {
  ids = tx.all<Int>("select id from {access.claims(me)} where claimant_id = {claimant_id}")
  read(me, edit tx, ids, :current)
}
