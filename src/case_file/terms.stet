// The terms in which `apply` says what holds of every file, and of every command. Those for one
// command are beside its code.
part of case_file

// ## The rules that a file keeps

// The rules that a stored file keeps.
pub spec fn is_sound(file: CaseFile) -> Bool {
  is_linked(file)
    and is_exclusive(file)
    and statuses_follow_history(file)
    and has_only_given_days(file)
    and honors_suspensions(file)
}

// Each rule of `is_sound` that held still does.
spec fn keeps_rules(before: CaseFile, after: CaseFile) -> Bool {
  not is_linked(before)
    or (is_linked(after)
      and (not is_exclusive(before) or is_exclusive(after))
      and (not statuses_follow_history(before) or statuses_follow_history(after))
      and (not has_only_given_days(before) or has_only_given_days(after))
      and (not honors_suspensions(before) or honors_suspensions(after)))
}

// What the database's foreign keys ensure.
spec fn is_linked(file: CaseFile) -> Bool {
  (every id, _ in file.decisions { file.claims.has(id) })
    and (every followup in file.followups { file.decisions.has(followup.claim_id) })
}

// There's no day on which both the veteran and a spouse or parent hold preference.
spec fn is_exclusive(file: CaseFile) -> Bool {
  every own: Int, other: Int, day: Int {
    if is_own(file, own) and is_derived(file, other) {
      not (is_in_force(file, own, day) and is_in_force(file, other, day))
    }
  }
}

// The queues go by a claim's stored status, so it has to be the one that its history gives.
spec fn statuses_follow_history(file: CaseFile) -> Bool {
  every id, filed in file.claims { filed.status == status_by_history(file, id) }
}

// A claim only has, has lost or can have lifted the days that its latest decision or revision gave
// it.
spec fn has_only_given_days(file: CaseFile) -> Bool {
  every id: Int, day: Int {
    if has_or_may_regain(file, id, day)
        or is_liftable(file, id, day)
        or is_forfeit_liftable(file, id, day) {
      covers(given_to(file, id), day)
    }
  }
}

// ## When a command is refused, and what it records

// Whether there's cause to refuse the command in this way. The limits are written out as README.md
// gives them, so that a slip in the code's constants would show.
spec fn has_cause(file: CaseFile, command: Command, by: Str, refusal: Refusal) -> Bool {
  match command {
    :enter(_, application) => match refusal {
      :file_full => file.claims.size >= 100
      :too_many_derived => application.kind == :derived and count_derived(file) >= 50
      else => false
    }
    :deny(id, _) => bars_deciding(file, id, by, refusal)
    :grant(id, granted, _) => match refusal {
      :not_documented => file.claims.get(id) is some(filed)
        and not is_documented(filed.application.documents.value, granted)
      :veteran_holds_preference => is_derived(file, id) and veteran_holds_some(file, granted)
      else => bars_deciding(file, id, by, refusal)
    }
    :suspend(id, period, _) => match refusal {
      :not_in_force => not any day: Int {
        has_or_may_regain(file, id, day) and period.first <= day <= period.last
      }
      :too_many_suspensions => count_by_hand(file, id) >= 10 and any day: Int {
        has_or_may_regain(file, id, day) and not (period.first <= day <= period.last)
      }
      else => bars_acting(file, id, by, refusal)
    }
    :appeal(id, _, _) => bar_to_appeal(file, id) == refusal
    :uphold(id, _) => bar_to_ruling(file, id, by) == refusal
    :revise(id, revised, _, overrule) => bar_to_revision(file, id, revised, overrule, by) == refusal
    :lift(id, _) => bar_to_lift(file, id, by) == refusal
  }
}

// Whether the file has gained the claim, the decision or the followup that the command asked for.
spec fn is_recorded(before: CaseFile, file: CaseFile, command: Command, stamp: Stamp) -> Bool {
  match command {
    :enter(id, application) => file.claims.get(id) is some(filed)
      and filed.application == application
      and filed.entered == stamp
    :grant(id, granted, reasons) => file.decisions.get(id) is some(decision)
      and decision.periods.value == granted
      and decision.reasons == reasons
      and decision.made == stamp
    :deny(id, reasons) => file.decisions.get(id) is some(decision)
      and decision.periods.value.is_empty()
      and decision.reasons == reasons
      and decision.made == stamp
    :suspend(_, _, _) | :appeal(_, _, _) | :uphold(_, _) =>
      file.followups.size == before.followups.size + 1
    :revise(_, _, _, _) =>
      file.followups.get(before.followups.size) is some(added) and added.kind == :revised
    :lift(_, _) =>
      file.followups.get(before.followups.size) is some(added) and added.kind == :lifted
  }
}

// Whether the command calls for this followup, with its reasons, its cause and its days.
spec fn is_called_for(
  before: CaseFile,
  after: CaseFile,
  command: Command,
  added: Followup,
) -> Bool {
  match command {
    :enter(_, _) | :deny(_, _) => false
    :grant(id, granted, _) => is_own(before, id) and is_caused_by(before, id, granted, added)
    :suspend(id, period, reasons) => added.claim_id == id
      and added.reasons == reasons
      and lists_taken_days(before, [period], added)
      and lists_forfeited_days(before, period, added)
    :appeal(id, late, reasons) => added.claim_id == id
      and added.kind == :appealed
      and added.reasons == reasons
      and added.documents == late
    :uphold(id, reasons) =>
      added.claim_id == id and added.kind == :upheld and added.reasons == reasons
    :revise(id, revised, reasons, _) =>
      not is_linked(before) or revision_calls_for(before, after, id, revised, reasons, added)
    :lift(id, reasons) => lift_calls_for(before, id, reasons, added)
  }
}
