// The routes that enter, show, decide, suspend and appeal a claim, lift a suspension, and rule on
// an appeal.
import error
import json { AsText, Json }
import server/db { Tx }
import server/http { Created }
import server/verbs { Verbs }
import ./access { Adjudicator, Reviewer }
import ./case_file {
  Application, CaseFile, Command, Document, Granted, Kind, LateDocuments, Reasons, Refusal,
  Relationship, Revised,
}
import ./case_store
import ./claim_view { ClaimView }
import ./people
import ./periods { Period }
import ./refusals
import ./route_limits

pub fn add_routes(edit router: http.Router<Text>) {
  router.with(route_limits.for_files, group => {
    group.query("GET /claims/:id", show_claim)
    group.change("POST /claims", enter_claim)
    group.change("POST /claims/:id/grant", grant)
    group.change("POST /claims/:id/deny", deny)
    group.change("POST /claims/:id/suspend", suspend)
    group.change("POST /claims/:id/lift", lift)
    group.change("POST /claims/:id/appeal", appeal)
    group.change("POST /claims/:id/uphold", uphold)
    group.change("POST /claims/:id/revise", revise)
  })
}

type Documents = List<Document> where 1 <= it.size <= 20

// Only a derived claim has a `veteran_id` and a `relationship`.
data NewClaim is Json {
  kind: Kind,
  claimant_id: Int,
  veteran_id: Int? = none,
  relationship: Relationship? = none,
  documents: Documents,
}

// Returns the veteran whose file the claim belongs in.
fn NewClaim.veteran(self) -> Int {
  if @kind != :derived {
    error.check(
      @veteran_id is none and @relationship is none,
      "only a derived claim has a veteran_id or a relationship",
    )
    return @claimant_id
  }

  _ = error.check_field("relationship", @relationship, "is needed for a derived claim")
  veteran_id = error.check_field("veteran_id", @veteran_id, "is needed for a derived claim")
  error.check(veteran_id != @claimant_id, "nobody derives preference from themselves")
  veteran_id
}

fn enter_claim(me: Adjudicator, edit tx: Tx, new: NewClaim) -> Created<ClaimView> {
  veteran_id = new.veteran()
  error.check(people.exists(me, edit tx, new.claimant_id), "the claimant isn't registered")
  error.check(people.exists(me, edit tx, veteran_id), "the veteran isn't registered")

  id = case_store.new_claim_id(edit tx)
  application = Application {
    claimant_id: new.claimant_id,
    kind: new.kind,
    relationship: new.relationship,
    documents: AsText(new.documents),
  }

  file = change_file(me, edit tx, veteran_id, :enter(id, application))
  Created(claim_view.of(edit tx, file, veteran_id, id))
}

fn show_claim(me: Adjudicator, edit tx: Tx, id: Int) -> ClaimView {
  veteran_id = error.found(case_store.veteran_of(me, edit tx, id))
  file = case_store.read(me, edit tx, [id], :whole)
  claim_view.of(edit tx, file, veteran_id, id)
}

data Grant is Json { periods: Granted, reasons: Reasons }

fn grant(me: Adjudicator, edit tx: Tx, id: Int, given: Grant) -> ClaimView {
  run_on_claim(me, edit tx, id, :grant(id, given.periods, given.reasons))
}

// The body of a denial, a lift or an upholding.
data ReasonsOnly is Json { reasons: Reasons }

fn deny(me: Adjudicator, edit tx: Tx, id: Int, given: ReasonsOnly) -> ClaimView {
  run_on_claim(me, edit tx, id, :deny(id, given.reasons))
}

data Suspending is Json { period: Period, reasons: Reasons }

fn suspend(me: Adjudicator, edit tx: Tx, id: Int, given: Suspending) -> ClaimView {
  run_on_claim(me, edit tx, id, :suspend(id, given.period, given.reasons))
}

fn lift(me: Adjudicator, edit tx: Tx, id: Int, given: ReasonsOnly) -> ClaimView {
  run_on_claim(me, edit tx, id, :lift(id, given.reasons))
}

data Appeal is Json { reasons: Reasons, documents: LateDocuments? = none }

fn appeal(me: Adjudicator, edit tx: Tx, id: Int, given: Appeal) -> ClaimView {
  run_on_claim(me, edit tx, id, :appeal(id, given.documents else [], given.reasons))
}

fn uphold(me: Reviewer, edit tx: Tx, id: Int, given: ReasonsOnly) -> ClaimView {
  run_on_claim(me.as_adjudicator, edit tx, id, :uphold(id, given.reasons))
}

data Revision is Json { periods: Revised, reasons: Reasons, overrule: Bool = false }

fn revise(me: Reviewer, edit tx: Tx, id: Int, given: Revision) -> ClaimView {
  run_on_claim(
    me.as_adjudicator,
    edit tx,
    id,
    :revise(id, given.periods, given.reasons, given.overrule),
  )
}

fn run_on_claim(me: Adjudicator, edit tx: Tx, id: Int, command: Command) -> ClaimView {
  veteran_id = error.found(case_store.veteran_of(me, edit tx, id))
  changed = change_file(me, edit tx, veteran_id, command)
  file = case_store.with_history(me, edit tx, changed, id)
  claim_view.of(edit tx, file, veteran_id, id)
}

fn change_file(me: Adjudicator, edit tx: Tx, veteran_id: Int, command: Command) -> CaseFile {
  case_store.change(me, edit tx, veteran_id, command) catch Refusal(refusal) {
    fail refusals.error_for(refusal)
  }
}
