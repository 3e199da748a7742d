// What a client is told when a command is refused.
import error
import ./case_file { Refusal }

pub fn error_for(refusal: Refusal) -> error.Error {
  match refusal {
    :no_such_claim => error.not_found()
    :own_entry => error.forbidden("you entered this claim", code: "own_entry")
    :own_appeal => error.forbidden("you entered an appeal of this claim", code: "own_entry")
    :own_decision =>
      error.forbidden("you have decided, revised or suspended this claim", code: "own_decision")
    :file_full => error.conflict(
      "the veteran's file is at its limit of {case_file.max_claims} claims",
      code: "file_full",
    )
    :too_many_derived => error.conflict(
      "the veteran's file is at its limit of {case_file.max_derived_claims} derived claims",
      code: "file_full",
    )
    :already_decided => error.conflict("the claim has been decided", code: "already_decided")
    :not_documented => error.conflict("a date has no document", code: "not_documented")
    :veteran_holds_preference => error.conflict(
      "the veteran holds preference on some of the dates",
      code: "veteran_holds_preference",
    )
    :not_in_force => error.conflict("the claim isn't in force then", code: "not_in_force")
    :too_many_suspensions =>
      error.conflict("the claim can take no more suspensions", code: "too_many_suspensions")
    :not_decided => error.conflict("the claim hasn't been decided", code: "not_decided")
    :appeal_open => error.conflict("the claim has an open appeal", code: "appeal_open")
    :too_many_appeals =>
      error.conflict("the claim can take no more appeals", code: "too_many_appeals")
    :no_appeal => error.conflict("the claim has no open appeal", code: "no_appeal")
    :suspended_during_appeal => error.conflict(
      "some of the dates were suspended by hand during the appeal",
      code: "suspended_during_appeal",
    )
    :nothing_to_lift =>
      error.conflict("the claim's last entry isn't a suspension by hand", code: "nothing_to_lift")
    :not_your_suspension =>
      error.forbidden("someone else made the suspension", code: "not_your_suspension")
    :too_many_lifts => error.conflict("the claim can take no more lifts", code: "too_many_lifts")
  }
}
