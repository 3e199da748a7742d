// A followup as the database stores it, with a column for whatever any kind may have.
import json { AsText }
import sql { Row }
import ./case_file { Document, Followup, FollowupKind, Reasons, Restoration, Stamp, Suspension }
import ./periods { Period }

pub type StoredKind = suspended | appealed | upheld | revised | restored | lifted
pub StoredKind is Row

pub data FollowupRow is Row {
  claim_id: Int,
  kind: StoredKind,
  reasons: Reasons,
  made: Stamp,
  periods: AsText<List<Period>> = AsText([]),
  forfeited: AsText<List<Period>>? = none,
  caused_by: Int? = none,
  documents: AsText<List<Document>> = AsText([]),
  in_force: AsText<List<Period>> = AsText([]),
  still_lost: AsText<List<Period>> = AsText([]),
}

pub fn stored_kind(kind: FollowupKind) -> StoredKind {
  match kind {
    :suspended(_) => :suspended
    :lifted => :lifted
    :appealed => :appealed
    :upheld => :upheld
    :revised => :revised
    :restored(_) => :restored
  }
}

pub fn of(followup: Followup) -> FollowupRow {
  row = FollowupRow {
    claim_id: followup.claim_id,
    kind: stored_kind(followup.kind),
    reasons: followup.reasons,
    made: followup.made,
    periods: AsText(followup.periods),
    documents: AsText(followup.documents),
  }

  match followup.kind {
    :suspended(:by_hand(forfeited)) => FollowupRow { ..row, forfeited: AsText(forfeited) }
    :suspended(:for_veteran(caused_by)) => FollowupRow { ..row, caused_by }
    :restored(restoration) => FollowupRow {
      ..row,
      caused_by: restoration.caused_by,
      in_force: AsText(restoration.in_force),
      still_lost: AsText(restoration.still_lost),
    }
    :suspended(:before_forfeits) | :lifted | :appealed | :upheld | :revised => row
  }
}

// A file's lists can have millions of periods in all, so they're moved and not copied.
pub fn FollowupRow.into_followup(take self) -> Followup {
  kind: FollowupKind = match @kind {
    :suspended => :suspended(suspension_of(@caused_by, take @forfeited))
    :lifted => :lifted
    :appealed => :appealed
    :upheld => :upheld
    :revised => :revised
    :restored => :restored(Restoration {
      caused_by: @caused_by else panic("the table requires a restoration's cause"),
      in_force: take @in_force.value,
      still_lost: take @still_lost.value,
    })
  }

  Followup {
    claim_id: @claim_id,
    kind,
    reasons: take @reasons,
    made: take @made,
    periods: take @periods.value,
    documents: take @documents.value,
  }
}

// A suspension's row only says which sort it is by the columns that are null.
fn suspension_of(caused_by: Int?, take forfeited: AsText<List<Period>>?) -> Suspension {
  if caused_by is some(id) { return :for_veteran(id) }
  match take forfeited {
    some(listed) => :by_hand(take listed.value)
    none => :before_forfeits
  }
}
