// A claim and its history, as a client is shown them.
import json { Json }
import server/db { Tx }
import server/members_sql { MemberName }
import server/row_ids
import ./case_file {
  CaseFile, Command, Decision, Document, Followup, Kind, Relationship, Stamp, Status,
}
import ./periods { Period }

pub data ClaimView is Json {
  id: Int,
  kind: Kind,
  claimant_id: Int,
  veteran_id: Int,
  relationship: Relationship?,
  status: Status,
  in_force: List<Period>,
  documents: List<Document>,
  history: List<Entry>,
}

// Claims are never deleted, so a repeated request may be shown this text again.
pub ClaimView is row_ids.Searchable {
  skip documents
  skip history
}

pub type Event =
  | entered
  | granted
  | denied
  | suspended
  | appealed
  | upheld
  | revised
  | restored
  | lifted

pub data Entry {
  event: Event,
  by: Text,
  by_name: Text,
  at: Moment,
  periods: List<Period>? = none,
  forfeited: List<Period>? = none,
  reasons: Text? = none,
  caused_by: Int? = none,
  documents: List<Document>? = none,
}

// `file` has to have the claim.
pub fn of(edit tx: Tx, file: CaseFile, veteran_id: Int, id: Int) -> ClaimView {
  filed = file.claims[id]
  var history = history_of(file, id)
  add_names(edit tx, edit history)
  ClaimView {
    id,
    kind: filed.application.kind,
    claimant_id: filed.application.claimant_id,
    veteran_id,
    relationship: filed.application.relationship,
    status: filed.status,
    in_force: file.days_in_force(id),
    documents: filed.application.documents.value,
    history,
  }
}

fn entry(event: Event, stamp: Stamp) -> Entry {
  Entry { event, by: stamp.made_by, by_name: "", at: stamp.made_at }
}

// Oldest first.
fn history_of(file: CaseFile, id: Int) -> List<Entry> {
  // **It shows the entry, the decision and every followup, as they were recorded.**
  claim result.size >= 1 and shows_entry(result[0], file.claims[id].entered)
  claim match file.decisions.get(id) {
    none => result.size == 1
    some(decision) => result.size == 2 + followups_of(file, id).size
      and shows_decision(result[1], decision)
      and every at, followup in followups_of(file, id) { shows_followup(result[2 + at], followup) }
  }

  var history: List<Entry> = [entry(:entered, file.claims[id].entered)]
  decision = file.decisions.get(id) else return history
  history.push(
    if decision.is_grant() {
      Entry {
        ..entry(:granted, decision.made),
        periods: decision.periods.value,
        reasons: decision.reasons,
      }
    } else {
      Entry { ..entry(:denied, decision.made), reasons: decision.reasons }
    }
  )

  for followup in file.followups {
    if followup.claim_id == id { history.push(entry_for(followup)) }
  }

  history
}

fn entry_for(followup: Followup) -> Entry {
  Followup { made, reasons, periods, documents, .. } = followup
  match followup.kind {
    :suspended(:for_veteran(caused_by)) => Entry {
      ..entry(:suspended, made),
      reasons,
      periods,
      caused_by,
    }
    :suspended(:by_hand(forfeited)) if not forfeited.is_empty() => Entry {
      ..entry(:suspended, made),
      reasons,
      periods,
      forfeited,
    }
    :suspended(_) => Entry { ..entry(:suspended, made), reasons, periods }
    :lifted => Entry { ..entry(:lifted, made), reasons, periods }
    :appealed if not documents.is_empty() => Entry { ..entry(:appealed, made), reasons, documents }
    :appealed => Entry { ..entry(:appealed, made), reasons }
    :upheld => Entry { ..entry(:upheld, made), reasons }
    :revised => Entry { ..entry(:revised, made), reasons, periods }
    :restored(restoration) => Entry {
      ..entry(:restored, made),
      reasons,
      periods,
      caused_by: restoration.caused_by,
    }
  }
}

fn add_names(edit tx: Tx, edit history: List<Entry>) {
  ids = history.map(each => copy each.by)
  found = tx.all<MemberName>("select * from {members_sql.member_names()} where id = any({ids})")
  names = Map.of(found, member => (member.id, member.name))
  for edit each in history { each.by_name = names[each.by] }
}

// **A history that was shown once begins the one that's shown after any change.** Only the prover
// uses this.
pub fn history_only_grows(edit file: CaseFile, id: Int, command: Command, stamp: Stamp) -> Bool {
  claim result

  if not file.claims.has(id) { return true }
  before = history_of(file, id)
  file.apply(command, stamp) catch _ {}
  history_of(file, id).starts_with(before)
}

// ## Terms for the claims

spec fn followups_of(file: CaseFile, id: Int) -> [Followup] {
  file.followups.filter(each => each.claim_id == id)
}

// The name is added later.
spec fn shows(shown: Entry, event: Event, stamp: Stamp) -> Bool {
  shown.event == event
    and shown.by == stamp.made_by
    and shown.by_name == ""
    and shown.at == stamp.made_at
}

spec fn shows_entry(shown: Entry, entered: Stamp) -> Bool {
  shows(shown, :entered, entered)
    and shown.periods is none
    and shown.forfeited is none
    and shown.reasons is none
    and shown.caused_by is none
    and shown.documents is none
}

spec fn shows_decision(shown: Entry, decision: Decision) -> Bool {
  shown.caused_by is none
    and shown.forfeited is none
    and shown.documents is none
    and shown.reasons == decision.reasons
    and if decision.periods.value.is_empty() {
      shows(shown, :denied, decision.made) and shown.periods is none
    } else {
      shows(shown, :granted, decision.made) and shown.periods == decision.periods.value
    }
}

spec fn shows_followup(shown: Entry, followup: Followup) -> Bool {
  Followup { kind, made, reasons, documents, .. } = followup
  shown.reasons == reasons
    and match kind {
      :suspended(_) => shows(shown, :suspended, made)
      :appealed => shows(shown, :appealed, made)
      :upheld => shows(shown, :upheld, made)
      :revised => shows(shown, :revised, made)
      :restored(_) => shows(shown, :restored, made)
      :lifted => shows(shown, :lifted, made)
    }
    and (if kind is :appealed | :upheld {
      shown.periods is none
    } else {
      shown.periods == followup.periods
    })
    and (if kind is :suspended(:by_hand(forfeited)) and not forfeited.is_empty() {
      shown.forfeited == forfeited
    } else {
      shown.forfeited is none
    })
    and match kind {
      :suspended(:for_veteran(caused_by)) => shown.caused_by == caused_by
      :restored(restoration) => shown.caused_by == restoration.caused_by
      else => shown.caused_by is none
    }
    and (if kind == :appealed and not documents.is_empty() {
      shown.documents == documents
    } else {
      shown.documents is none
    })
}
