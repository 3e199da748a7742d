import time

fn stamp_of(name: Str) -> Stamp { Stamp { made_by: name, made_at: Moment.epoch() } }

const all_days = Period { first: 0, last: 1_000 }

fn one_day(day: time.DayNumber) -> Period { Period { first: day, last: day } }

fn five_point() -> Application {
  documents: List<Document> = [Document { title: "DD-214", location: "box 7", covers: all_days }]
  Application {
    claimant_id: 1,
    kind: :five_point,
    relationship: none,
    documents: AsText(documents),
  }
}

// Claim 0 is the spouse's, and is granted all days.
fn spouses_file() -> CaseFile {
  var file = CaseFile {}
  spouse = Application { ..five_point(), claimant_id: 2, kind: :derived, relationship: :spouse }
  file.apply(:enter(0, spouse), stamp_of("ann"))
  file.apply(:grant(0, [all_days], "why"), stamp_of("bo"))
  file
}

test "a file takes 100 claims" {
  var file = CaseFile {}
  for id in 0..100 { file.apply(:enter(id, five_point()), stamp_of("ann")) }
  expect file.apply(:enter(100, five_point()), stamp_of("ann")) fails :file_full
}

test "a claim takes 10 suspensions by hand, and can still be ended after that" {
  var file = CaseFile {}
  file.apply(:enter(1, five_point()), stamp_of("ann"))
  file.apply(:grant(1, [all_days], "why"), stamp_of("bo"))
  for day in 0..10 { file.apply(:suspend(1, one_day(day), "why"), stamp_of("bo")) }
  expect file.apply(:suspend(1, one_day(10), "why"), stamp_of("bo")) fails :too_many_suspensions

  file.apply(:suspend(1, all_days, "why"), stamp_of("bo"))
  expect file.days_in_force(1).is_empty()
}

test "the suspensions that a veteran's grants cause don't use up those that may be made by hand" {
  var file = spouses_file()
  for id in 1..=10 {
    file.apply(:enter(id, five_point()), stamp_of("ann"))
    file.apply(:grant(id, [one_day(100 + id)], "why"), stamp_of("bo"))
  }

  for day in 0..10 { file.apply(:suspend(0, one_day(day), "why"), stamp_of("bo")) }
  expect file.apply(:suspend(0, one_day(10), "why"), stamp_of("bo")) fails :too_many_suspensions

  // The limit stops neither the veteran's next grant, nor a suspension of another claim.
  file.apply(:enter(11, five_point()), stamp_of("ann"))
  file.apply(:grant(11, [one_day(10)], "why"), stamp_of("bo"))
  expect not periods.has_day(file.days_in_force(0), 10)
  expect file.apply(:suspend(11, one_day(10), "why"), stamp_of("bo")) succeeds
}

// ## A spouse and a veteran, over eight days

type Day = Int where 0 <= it < 8
data Span { one_end: Day, other_end: Day }

fn Span.period(self) -> Period {
  Period { first: min(@one_end, @other_end), last: max(@one_end, @other_end) }
}

// Returns whether the command was taken.
fn CaseFile.takes(edit self, command: Command, by: Str) -> Bool {
  @apply(command, stamp_of(by)) catch _ { return false }
  true
}

type Step = grant_veteran(Span) | deny_veteran | suspend(Span) | lift
type Steps = List<Step> where it.size <= 10

// Suspends and lifts claim 0. Returns the periods that were asked for in the suspensions that
// stand.
fn CaseFile.run(edit self, steps: [Step]) -> List<Period> {
  var named = List<Period>()
  for step in steps {
    match step {
      :grant_veteran(span) => {
        id = @claims.size
        @apply(:enter(id, five_point()), stamp_of("ann"))
        @apply(:grant(id, [span.period()], "why"), stamp_of("bo"))
      }
      :deny_veteran => for id in 1..@claims.size {
        if @claims[id].status == :denied { continue }
        @apply(:appeal(id, [], "why"), stamp_of("ann"))
        @apply(:revise(id, [], "why", overrule: false), stamp_of("sam"))
      }
      :suspend(span) => if @takes(:suspend(0, span.period(), "why"), "bo") {
        named.push(span.period())
      } else {
        expect periods.are_within([span.period()], named)
      }
      :lift => if @takes(:lift(0, "why"), "bo") { _ = named.pop() }
    }
  }

  named
}

// This doesn't go by the rules for losing, forfeiting and restoring days.
test "once the veteran is denied, a spouse lacks just the days that suspensions named" (
  steps: Steps,
) {
  var file = spouses_file()

  // A lifted forfeit only comes back at the veteran's next revision, so make sure that there is
  // one.
  named = file.run(steps + [:grant_veteran(Span { one_end: 0, other_end: 0 }), :deny_veteran])
  expect periods.merged(file.days_in_force(0)) == periods.without([all_days], named)
}

test "a revision is refused just when it would undo a suspension made during its appeal" (
  steps: Steps,
  revised: Span,
) {
  var file = spouses_file()
  file.apply(:appeal(0, [], "why"), stamp_of("ann"))
  named = file.run(steps + [:deny_veteran])
  is_taken = file.takes(:revise(0, [revised.period()], "why", overrule: false), "sam")
  expect not periods.meet(file.days_in_force(0), named)
  expect is_taken or periods.meet([revised.period()], named)
}
