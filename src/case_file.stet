// The rules of adjudication, on plain values. A case file has a veteran's own claims and those that
// derive from them, which is everything that a decision on any one of them depends on.
//
// This file has the types, and `apply` with all that's proved of it. Its parts have the commands.
part case_file/deciding, case_file/suspending, case_file/lifting, case_file/appeals
part case_file/restoring, case_file/reading, case_file/recording, case_file/terms, case_file/lemmas

import json { AsText, Json }
import maps
import sql { Row }
import ./periods { Period, covers }

pub type Kind = five_point | disability | derived
pub Kind is Json, Row

pub type Relationship = spouse | parent
pub Relationship is Json, Row

// It follows from the claim's history.
pub type Status = pending | granted | denied | suspended | appealed
pub Status is Json, Row

// A short text, such as a person's name or a document's title.
pub type Line = Text
  where not it.is_blank() and it.char_count() <= 200, "must be 1 to 200 characters, and not blank"

// `location` says where the office keeps it.
pub data Document is Json { title: Line, location: Line, covers: Period }

// Who did something, and when.
pub data Stamp is Row { made_by: Text, made_at: Moment }

// A claim as it was entered.
pub data Application is Row {
  claimant_id: Int,
  kind: Kind,
  relationship: Relationship?,
  documents: AsText<List<Document>>,
}

pub data Claim is Row { application: Application, entered: Stamp, status: Status }

pub type Reasons = Text
  where not it.is_blank() and it.char_count() <= 2_000,
    "must be 1 to 2,000 characters, and not blank"

// A grant or a denial. A denial is one that grants no periods.
pub data Decision is Row { periods: AsText<List<Period>>, reasons: Reasons, made: Stamp }

pub fn Decision.is_grant(self) -> Bool { not @periods.value.is_empty() }

// Something that happened to a claim after it was decided.
pub data Followup {
  claim_id: Int,
  kind: FollowupKind,
  reasons: Reasons,
  made: Stamp,

  // The days that a suspension took, or that a revision, a restoration or a lift gave.
  periods: List<Period> = [],

  // An appeal's late documents.
  documents: List<Document> = [],
}

pub type FollowupKind =
  | suspended(Suspension)
  | lifted
  | appealed
  | upheld
  | revised
  | restored(Restoration)

pub type Suspension =
  // An adjudicator named a period. Its lost days are `forfeited`, and listed merged and in order.
  | by_hand(forfeited: List<Period>)

  // This is by hand too, but an older build made it, and recorded no forfeits.
  | before_forfeits

  // A grant, a revision or a lift gave the days to the veteran's claim with this id.
  | for_veteran(caused_by: Int)

pub data Restoration {
  caused_by: Int,  // the veteran's claim that was revised

  // The days that it left in force, and those that the claim may yet get back. So as with a
  // revision, the claim's days can be worked out without anything that came before.
  in_force: List<Period>,
  still_lost: List<Period>,
}

pub data CaseFile {
  claims: Map<Int, Claim> = Map(),
  decisions: Map<Int, Decision> = Map(),  // by the claim's id, so a claim has at most one
  followups: List<Followup> = [],         // oldest first
}

// ## Changing a file

pub type Command =
  | enter(id: Int, Application)
  | grant(id: Int, Granted, Reasons)
  | deny(id: Int, Reasons)
  | suspend(id: Int, Period, Reasons)
  | appeal(id: Int, LateDocuments, Reasons)
  | uphold(id: Int, Reasons)
  | revise(id: Int, Revised, Reasons, overrule: Bool)
  | lift(id: Int, Reasons)

pub type Refusal =
  | file_full
  | too_many_derived
  | no_such_claim
  | own_entry
  | already_decided
  | not_documented
  | veteran_holds_preference
  | not_in_force
  | too_many_suspensions
  | not_decided
  | appeal_open
  | too_many_appeals
  | own_appeal
  | own_decision
  | no_appeal
  | suspended_during_appeal
  | nothing_to_lift
  | not_your_suspension
  | too_many_lifts

// The one way that a file changes.
pub fn CaseFile.apply(edit self, command: Command, stamp: Stamp) {
  claim if fails { identical(self, old self) }
  claim if is_linked(old self) { is_linked(self) }

  // **A spouse or parent never holds preference on a day when the veteran does.**
  claim if is_linked(old self) and is_exclusive(old self) { is_exclusive(self) }

  // **A claim's status follows its history.**
  claim if is_linked(old self) and statuses_follow_history(old self) {
    statuses_follow_history(self)
  }

  // **History is never rewritten.** Only a claim's status ever changes.
  claim every id, before in old @claims {
    @claims.get(id) is some(after) and after == Claim { ..before, status: after.status }
  }

  claim every id, before in old @decisions { @decisions.get(id) == before }
  claim @followups.starts_with(old @followups)

  // **Whatever is new says who made it, and when.**
  claim every id, filed in @claims { (old @claims).has(id) or filed.entered == stamp }
  claim every id, decision in @decisions { (old @decisions).has(id) or decision.made == stamp }
  claim every added in added_to(old self, self) { added.made == stamp }

  // **What was given is recorded,** and nothing else is.
  claim if succeeds { is_recorded(old self, self, command, stamp) }
  claim every id, _ in @claims {
    (old @claims).has(id) or command is :enter(new, _) and new == id
  }

  claim every id, _ in @decisions {
    (old @decisions).has(id) or command is :grant(new, _, _) | :deny(new, _) and new == id
  }

  claim every added in added_to(old self, self) { is_called_for(old self, self, command, added) }
  claim adds_each_once(added_to(old self, self))

  // **Nobody decides a claim that they entered.**
  claim every id, decision in @decisions {
    (old @decisions).has(id)
      or (@claims.get(id) is some(filed) and filed.entered.made_by != decision.made.made_by)
  }

  claim if command is :suspend(id, _, _) and succeeds {
    @claims[id].entered.made_by != stamp.made_by
  }

  // **Nobody rules on a claim that they entered, appealed, decided, revised or suspended by hand.**
  claim every added in added_to(old self, self) {
    if added.kind is :upheld | :revised {
      not had_a_hand(old self, added.claim_id, added.made.made_by)
    }
  }

  // **Only the person who made a suspension lifts it.**
  claim every added in added_to(old self, self) {
    if added.kind == :lifted {
      liftable(old self, added.claim_id) is some(suspension)
        and suspension.made.made_by == added.made.made_by
    }
  }

  // **A command is refused exactly when there's cause,** and the refusal names a true one.
  claim if succeeds {
    every refusal: Refusal { not has_cause(old self, command, stamp.made_by, refusal) }
  }

  claim if fails refusal { has_cause(old self, command, stamp.made_by, refusal) }

  // **Other people's claims never shut a veteran out.** They can't come to take more than 50
  // places, and while they don't, a veteran who has made fewer than 50 claims can make another.
  claim count_derived(self) <= max(50, count_derived(old self))
  claim if command is :enter(_, application) and application.kind != :derived {
    if count_derived(old self) <= 50 and count_own(old self) < 50 { succeeds }
  }

  // **A grant gives exactly its days,** and a veteran's takes just those from the derived claims.
  claim if command is :grant(id, granted, _) and succeeds and is_linked(old self) {
    has_granted_days(old self, self, id, granted)
  }

  // **A suspension takes exactly its days,** from that claim alone.
  claim if command is :suspend(id, period, _) and succeeds {
    every other: Int, day: Int {
      is_in_force(self, other, day)
        == (is_in_force(old self, other, day)
          and not (other == id and period.first <= day <= period.last))
    }
  }

  // **A lift gives its claim exactly the days that the suspension took,** and a veteran's takes
  // just those from the derived claims.
  claim if command is :lift(id, _) and succeeds and is_linked(old self) {
    has_lifted_days(old self, self, id)
  }

  // **A revision gives exactly its days.** A veteran's takes those from the derived claims, and
  // gives them back each day that they'd lost and that the veteran no longer holds.
  claim if command is :revise(id, revised, _, _) and succeeds and is_linked(old self) {
    has_revised_days(old self, self, id, revised)
  }

  // **No revision undoes a suspension by hand made during its appeal,** unless it overrules it.
  claim if command is :revise(id, _, _, false) and succeeds and is_linked(old self) {
    every day: Int {
      if is_suspended_since(old self, id, :appealed, day) { not has_or_may_regain(self, id, day) }
    }
  }

  // **A day is lost from when the veteran takes it,** until it's restored or forfeited, or the
  // claim is revised. A lift undoes its suspension's forfeit.
  claim if succeeds and is_linked(old self) {
    every other: Int, day: Int {
      is_lost(self, other, day) == match command {
        :revise(id, _, _, _) => is_lost_after_revision(old self, self, id, other, day)
        :suspend(id, period, _) =>
          is_lost(old self, other, day) and not (other == id and period.first <= day <= period.last)
        :lift(id, _) => is_lost_after_lift(old self, self, id, other, day)
        else => is_lost_or_taken(old self, self, other, day)
      }
    }
  }

  // **A restoration only gives back days that the claim was granted and lost to its veteran,** and
  // never one on which the veteran holds preference.
  claim if is_linked(old self) and has_only_given_days(old self) {
    has_only_given_days(self) and every added in added_to(old self, self) {
      added.kind is not :restored(_) or every day: Int {
        if covers(added.periods, day) {
          covers(given_to(old self, added.claim_id), day)
            and is_lost(old self, added.claim_id, day)
            and not veteran_holds(self, day)
        }
      }
    }
  }

  // **A day that a suspension by hand took or forfeited stays gone,** until that's lifted or the
  // claim itself is revised. So no restoration gives it back.
  claim if is_linked(old self) and honors_suspensions(old self) { honors_suspensions(self) }

  // **Entering, denying, appealing or upholding a claim gives and takes nothing.**
  claim if command is :enter(_, _) | :deny(_, _) | :appeal(_, _, _) | :uphold(_, _)
      and is_linked(old self) {
    every id: Int, day: Int { is_in_force(self, id, day) == is_in_force(old self, id, day) }
  }

  match command {
    :enter(id, application) => @enter(id, application, stamp)
    :grant(id, granted, reasons) => @grant(id, granted, reasons, stamp)
    :deny(id, reasons) => @deny(id, reasons, stamp)
    :suspend(id, period, reasons) => @suspend(id, period, reasons, stamp)
    :appeal(id, late, reasons) => @appeal(id, late, reasons, stamp)
    :uphold(id, reasons) => @uphold(id, reasons, stamp)
    :revise(id, revised, reasons, overrule) => @revise(id, revised, reasons, overrule, stamp)
    :lift(id, reasons) => @lift(id, reasons, stamp)
  }
}
