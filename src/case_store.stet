// Keeps case files in the database. Every write to a claim goes through `change`.
import sql { Row }
import server/db { Db, Tx }
import server/db_group
import ./access { Adjudicator }
import ./case_file { CaseFile, Claim, Command, Decision, Followup, Stamp, is_sound }
import ./followup_row { FollowupRow, StoredKind }

// ## Saving

// A group is loaded whole, and a file's followups can be too long for that, so they aren't in it.
data Group { claims: Map<Int, Claim> = Map(), decisions: Map<Int, Decision> = Map() }

fn tables_of(edit group: Group, edit tables: db_group.Tables) {
  tables.rows("claim (veteran_id, id)", edit group.claims)
  tables.rows("decision (veteran_id, claim_id)", edit group.decisions)
}

fn Group.as_file(self, followups: [Followup]) -> CaseFile {
  CaseFile { claims: @claims, decisions: @decisions, followups }
}

pub fn new_claim_id(edit tx: Tx) -> Int { db_group.next_id(edit tx, "claim (id)") }

// Runs the command on the veteran's file in the caller's name, and returns the `current` file as
// it's now stored, or fails with a `Refusal`. Changes to one file take turns.
pub fn change(me: Adjudicator, edit tx: Tx, veteran_id: Int, command: Command) -> CaseFile {
  claim never uses Db.write except [save]

  // **It saves this command, once, with the caller's id and the time.**
  claim if succeeds { save returned _ }
  claim before save(_, _, whose, what, stamp) {
    not save called
      and whose == veteran_id
      and what == command
      and stamp.made_by == me.caller.id
      and last Clock.now returned stamp.made_at
  }

  // Wait for our turn before reading the clock, or a suspension could be dated before its grant.
  claim before Clock.now() { wait_for_turn(veteran_id: veteran_id) returned _ }

  wait_for_turn(me, edit tx, veteran_id)
  save(me, edit tx, veteran_id, command, Stamp { made_by: me.caller.id, made_at: Clock.now() })
}

fn wait_for_turn(me: Adjudicator, edit tx: Tx, veteran_id: Int) {
  _ = tx.one<Int>("select id from {access.people(me)} where id = {veteran_id} for no key update")
}

fn save(me: Adjudicator, edit tx: Tx, veteran_id: Int, command: Command, stamp: Stamp) -> CaseFile {
  claim never uses Db.write except [db_group.update, append]
  claim db_group.update.calls.size <= 1 and append.calls.size <= 1
  claim if succeeds { db_group.update returned _ and append returned _ }
  claim before append(_, _, whose, what) {
    whose == veteran_id
      and last db_group.update<Group, List<Followup>> returned saved
      and saved.0 == what
  }

  ids = tx.all<Int>("select id from {access.claims(me)} where veteran_id = {veteran_id}")
  followups = read_followups(me, edit tx, ids, :current)
  key = db_group.key(["{veteran_id}"])
  (added, group_saved) = db_group.update(
    edit tx,
    key,
    Group {},
    tables_of,
    _ => true,  // The rules are proved below, and the database checks them at the commit.
    group => {
      claim if succeeds and is_sound((old group).as_file(followups)) {
        is_sound(group.as_file(followups + result))
      }

      // **What's saved is just what `apply` made of the loaded file,** so all of its claims hold.
      claim CaseFile.apply.calls.size == 1
      claim before CaseFile.apply(loaded, what, by) {
        identical(loaded, (old group).as_file(followups)) and what == command and by == stamp
      }

      claim every CaseFile.apply(left, _, _) returned _ {
        succeeds
          and identical(group.claims, left.claims)
          and identical(group.decisions, left.decisions)
          and followups + result == left.followups
      }

      claim if succeeds { CaseFile.apply never failed }

      var file = group.as_file(followups)
      file.apply(command, stamp)
      group = Group { claims: take file.claims, decisions: take file.decisions }
      file.followups.split_off(followups.size)
    },
  )

  append(me, edit tx, veteran_id, added)
  CaseFile {
    claims: take group_saved.claims,
    decisions: take group_saved.decisions,
    followups: followups + added,
  }
}

// Followups have two tables, since suspensions had theirs before there were any other kinds. The
// rest are *corrections*: appeals, rulings, restorations and lifts. Both tables draw their ids from
// one sequence, and rows are added one at a time, so the ids give the order of the whole history.
fn append(me: Adjudicator, edit tx: Tx, veteran_id: Int, followups: [Followup]) {
  for each in followups {
    row = followup_row.of(each)
    if row.kind == :suspended {
      tx.execute("""
        insert into {access.suspensions(me)}
          (veteran_id, claim_id, periods, forfeited, reasons, caused_by, made_by, made_at)
        values ({veteran_id}, {row.claim_id}, {row.periods}, {row.forfeited}, {row.reasons},
          {row.caused_by}, {row.made.made_by}, {row.made.made_at})
        """)
    } else {
      tx.execute("""
        insert into {access.corrections(me)}
          (veteran_id, claim_id, kind, periods, caused_by, documents, in_force, still_lost,
            reasons, made_by, made_at)
        values ({veteran_id}, {row.claim_id}, {row.kind}, {row.periods}, {row.caused_by},
          {row.documents}, {row.in_force}, {row.still_lost},
          {row.reasons}, {row.made.made_by}, {row.made.made_at})
        """)
    }
  }
}

// ## Loading

// Returns the veteran whose file has the claim, if there is such a claim.
pub fn veteran_of(me: Adjudicator, edit tx: Tx, id: Int) -> Int? {
  tx.one<Int>("select veteran_id from {access.claims(me)} where id = {id}")
}

data ClaimRow is Row { id: Int, value: Claim }
data DecisionRow is Row { claim_id: Int, value: Decision }

// How much of a history to read. Each revision can take or give back thousands of periods on every
// derived claim, so only read the `whole` to show it. `current` leaves out what the veteran's
// claims did to a claim before its cut-off, which no rule depends on.
pub type Extent = whole | current

// A claim's cut-off is its latest followup of these kinds, each of which restates all of its days.
const cut_off_kinds: List<StoredKind> = [:revised, :restored]

// Returns a file that has only these claims, to read.
pub fn read(me: Adjudicator, edit tx: Tx, ids: [Int], extent: Extent) -> CaseFile {
  claims = tx.all<ClaimRow>("select * from {access.claims(me)} where id = any({ids})")
  decisions =
    tx.all<DecisionRow>("select * from {access.decisions(me)} where claim_id = any({ids})")
  CaseFile {
    claims: Map.of(claims, row => (row.id, row.value)),
    decisions: Map.of(decisions, row => (row.claim_id, row.value)),
    followups: read_followups(me, edit tx, ids, extent),
  }
}

// Like `read`, for one person's claims, which may come from several veterans' files.
pub fn read_claims_of(me: Adjudicator, edit tx: Tx, claimant_id: Int) -> CaseFile {
  ids = tx.all<Int>("select id from {access.claims(me)} where claimant_id = {claimant_id}")
  read(me, edit tx, ids, :current)
}

// Returns a file that has the claim's whole history, which a `current` one usually has already.
pub fn with_history(me: Adjudicator, edit tx: Tx, take current: CaseFile, id: Int) -> CaseFile {
  is_cut_off = current.followups.any(
    each => each.claim_id == id and cut_off_kinds.has(followup_row.stored_kind(each.kind))
  )
  if is_cut_off { read(me, edit tx, [id], :whole) } else { current }
}

fn read_followups(me: Adjudicator, edit tx: Tx, ids: [Int], extent: Extent) -> List<Followup> {
  rows = tx.all<FollowupRow>("""
    select * from (
      select id, claim_id, kind, reasons, made_by, made_at, periods, caused_by, documents,
        in_force, still_lost, null as forfeited
      from {access.corrections(me)} where claim_id = any({ids})
      union all
      select id, claim_id, 'suspended', reasons, made_by, made_at, periods, caused_by, '[]',
        '[]', '[]', forfeited
      from {access.suspensions(me)} where claim_id = any({ids})
    ) followup
    where {extent == :whole} or caused_by is null or id >= (
      select coalesce(max(id), 0) from {access.corrections(me)}
      where claim_id = followup.claim_id and kind in ({cut_off_kinds}))
    order by id
    """)

  var followups = List<Followup>()
  for row in take rows { followups.push(row.into_followup()) }
  followups
}
