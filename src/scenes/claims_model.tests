// Compares the server with a plain model of claims, which shares no code with it. The model has
// three people, who may each derive from the others, and the first six days of 2020.
import json
import server/scenarios { TestClient }
import ./helpers/bodies { between, derived, own }
import ./helpers/requests {
  appeal, deny, enter, grant, lift, log_in, points_on, register, revise, suspend, uphold,
}
import ./helpers/setup { hired, with_server }

with scenarios

type Who = Int where 0 <= it < 3
type Day = Int where 1 <= it <= 6
type Clerk = Int where 0 <= it < 2
type Staffer = Int where 0 <= it < 4  // the clerks, and two supervisors
type Pick = Int where 0 <= it < 8

data Span { one_end: Day, other_end: Day }
data Asked { claimant: Who, veteran: Who, is_disabled: Bool, by: Clerk }

type Action =
  | enter(Asked)
  | enter_and_grant(Asked, Span)
  | grant(Pick, Clerk, Span)
  | deny(Pick, Clerk)
  | suspend(Pick, Clerk, Span)
  | lift(Pick, Clerk)
  | appeal(Pick, Staffer)
  | uphold(Pick, Staffer)
  | revise(Pick, Staffer, Span?, overrule: Bool)
  | appeal_and_revise(Pick, Span?)

type Actions = List<Action> where it.size <= 12

fn Span.days(self) -> List<Int> {
  [1, 2, 3, 4, 5, 6].filter(n => min(@one_end, @other_end) <= n <= max(@one_end, @other_end))
}

fn Span.json(self) -> Text {
  between("2020-01-0{min(@one_end, @other_end)}", "2020-01-0{max(@one_end, @other_end)}")
}

fn Asked.is_own(self) -> Bool { @claimant == @veteran }

fn Asked.fields(self) -> Text {
  if not @is_own() { return derived("spouse", @claimant + 1, @veteran + 1) }
  own(if @is_disabled { "disability" } else { "five_point" }, @claimant + 1)
}

const clerk_names: List<Text> = ["admin", "ann", "sam", "tia"]

data ModelEntry {
  event: Text,
  by_name: Text,
  days: List<Int> = [],
  forfeited: List<Int> = [],
  caused_by: Int? = none,
}

data ModelClaim {
  asked: Asked,
  history: List<ModelEntry>,
  days: List<Int> = [],
  owed: List<Int> = [],  // what the veteran has taken, and this claim could still get back
}

data Model { claims: List<ModelClaim> = [] }

fn ModelClaim.record(edit self, event: Str, by: Staffer, days: [Int], caused_by: Int? = none) {
  @history.push(ModelEntry { event, by_name: clerk_names[by], days, caused_by })
}

fn ModelClaim.latest(self, events: [Str]) -> ModelEntry? {
  @history.last_where(entry => events.has(entry.event))
}

fn ModelClaim.status(self) -> Text {
  verdict = @latest(["granted", "denied", "revised"]) else return "pending"
  if @latest(["appealed", "upheld", "revised"])?.event == "appealed" { return "appealed" }
  if verdict.days.is_empty() { return "denied" }
  if verdict.days == @days { "granted" } else { "suspended" }
}

fn ModelClaim.suspended_since_appeal(self) -> List<Int> {
  var standing = List<ModelEntry>()
  for entry in @history {
    if entry.event == "appealed" { standing.clear() }
    if entry.event == "suspended" and entry.caused_by is none { standing.push(entry) }
    if entry.event == "lifted" { _ = standing.pop() }
  }

  standing.flat_map(entry => entry.days + entry.forfeited)
}

// These return the status that the server should answer with.
fn Model.grant(edit self, at: Int, by: Clerk, days: [Int]) -> u16 {
  asked = copy @claims[at].asked
  if asked.by == by { return 403 }
  if @claims[at].status() != "pending" { return 409 }
  @give_days(at, "granted", by, days)
}

fn Model.give_days(edit self, at: Int, event: Str, by: Staffer, days: [Int]) -> u16 {
  asked = copy @claims[at].asked
  for other in 0..@claims.size {
    if @claims[other].asked.veteran != asked.veteran { continue }
    if asked.is_own() and not @claims[other].asked.is_own() {
      @take_days(other, by, days, caused_by: at + 1)
    }

    if @claims[other].asked.is_own() and not asked.is_own() {
      if @claims[other].days.any(n => days.has(n)) { return 409 }
    }
  }

  @claims[at].days = days
  @claims[at].owed.clear()
  @claims[at].record(event, by, days)
  200
}

fn Model.deny(edit self, at: Int, by: Clerk) -> u16 {
  if @claims[at].asked.by == by { return 403 }
  if @claims[at].status() != "pending" { return 409 }
  @claims[at].record("denied", by, [])
  200
}

fn Model.suspend(edit self, at: Int, by: Clerk, days: [Int]) -> u16 {
  if @claims[at].asked.by == by { return 403 }
  edit each = @claims[at]
  (taken, forfeited) = (each.days.filter(n => days.has(n)), days.filter(n => each.owed.has(n)))
  if taken.is_empty() and forfeited.is_empty() { return 409 }
  made = each.history.count(entry => entry.event == "suspended" and entry.caused_by is none)
  if made >= 10 and (each.days + each.owed).any(n => not days.has(n)) { return 409 }

  each.days.retain(n => not days.has(n))
  each.owed.retain(n => not days.has(n))
  each.history.push(ModelEntry {
    event: "suspended",
    by_name: clerk_names[by],
    days: taken,
    forfeited,
  })

  200
}

fn Model.lift(edit self, at: Int, by: Clerk) -> u16 {
  last = copy @claims[at].history[@claims[at].history.size - 1]
  if last.event != "suspended" or last.caused_by is not none { return 409 }
  if last.by_name != clerk_names[by] { return 403 }
  if @claims[at].history.count(entry => entry.event == "lifted") == 2 { return 409 }
  (kept, owed) = (copy @claims[at].days, copy @claims[at].owed)
  status = @give_days(at, "lifted", by, last.days)
  if status == 200 {
    @claims[at].days = (kept + last.days).sorted()
    @claims[at].owed = owed + last.forfeited
  }

  status
}

fn Model.appeal(edit self, at: Int, by: Staffer) -> u16 {
  if @claims[at].status() is "pending" | "appealed" { return 409 }
  if @claims[at].history.count(entry => entry.event == "appealed") == 2 { return 409 }
  @claims[at].record("appealed", by, [])
  200
}

// With no `days`, it's upheld.
fn Model.rule(edit self, at: Int, by: Staffer, days: List<Int>?, overrule: Bool = false) -> u16 {
  had_a_hand = @claims[at].history.any(entry => {
    entry.by_name == clerk_names[by] and entry.event != "upheld" and entry.caused_by is none
  })

  if clerk_names[by] == "ann" or had_a_hand { return 403 }
  if @claims[at].status() != "appealed" { return 409 }
  revised = days else {
    @claims[at].record("upheld", by, [])
    return 200
  }

  if not overrule and @claims[at].suspended_since_appeal().any(n => revised.has(n)) { return 409 }
  status = @give_days(at, "revised", by, revised)
  if @claims[at].asked.is_own() { @give_back(@claims[at].asked.veteran, by, at + 1) }
  status
}

fn Model.give_back(edit self, veteran: Who, by: Staffer, caused_by: Int) {
  held = @claims
    .filter(each => each.asked.is_own() and each.asked.veteran == veteran)
    .flat_map(each => copy each.days)
  for edit each in @claims {
    back = each.owed.filter(n => not held.has(n)).sorted()
    if each.asked.veteran != veteran or back.is_empty() { continue }
    each.days = (each.days + back).sorted()
    each.owed.retain(n => held.has(n))
    each.record("restored", by, back, caused_by)
  }
}

fn Model.take_days(edit self, at: Int, by: Staffer, days: [Int], caused_by: Int) {
  lost = @claims[at].days.filter(n => days.has(n))
  if lost.is_empty() { return }
  @claims[at].days.retain(n => not days.has(n))
  @claims[at].owed.extend(lost)
  @claims[at].record("suspended", by, lost, caused_by)
}

fn Model.points(self, person: Int, on: Int) -> Int {
  held = @claims.filter(each => each.asked.claimant == person and each.days.has(on))
  if held.any(each => each.asked.is_disabled or not each.asked.is_own()) { return 10 }
  if held.is_empty() { 0 } else { 5 }
}

fn Model.act_beside(edit self, clerks: [TestClient], action: Action) {
  match action {
    :enter(asked) => {
      entered = ModelEntry { event: "entered", by_name: clerk_names[asked.by] }
      @claims.push(ModelClaim { asked, history: [entered] })
      expect enter(clerks[asked.by], asked.fields()) == @claims.size
    }
    :enter_and_grant(asked, span) => {
      @act_beside(clerks, :enter(asked))
      (id, by) = (@claims.size, 1 - asked.by)
      expect grant(clerks[by], id, span.json()).status() == @grant(id - 1, by, span.days())
    }
    :grant(pick, by, span) => if not @claims.is_empty() {
      at = pick % @claims.size
      expect grant(clerks[by], at + 1, span.json()).status() == @grant(at, by, span.days())
    }
    :deny(pick, by) => if not @claims.is_empty() {
      at = pick % @claims.size
      expect deny(clerks[by], at + 1).status() == @deny(at, by)
    }
    :suspend(pick, by, span) => if not @claims.is_empty() {
      at = pick % @claims.size
      expect suspend(clerks[by], at + 1, span.json()).status() == @suspend(at, by, span.days())
    }
    :lift(pick, by) => if not @claims.is_empty() {
      at = pick % @claims.size
      expect lift(clerks[by], at + 1).status() == @lift(at, by)
    }
    :appeal(pick, by) => if not @claims.is_empty() {
      at = pick % @claims.size
      expect appeal(clerks[by], at + 1).status() == @appeal(at, by)
    }
    :uphold(pick, by) => if not @claims.is_empty() {
      at = pick % @claims.size
      expect uphold(clerks[by], at + 1).status() == @rule(at, by, none)
    }
    :revise(pick, by, span, overrule) => if not @claims.is_empty() {
      at = pick % @claims.size
      days = span.map(each => each.days()) else []
      periods = span.map(each => each.json()) else ""
      reply = if overrule {
        revise(clerks[by], at + 1, periods, overrule: true)
      } else {
        revise(clerks[by], at + 1, periods)
      }

      expect reply.status() == @rule(at, by, days, overrule)
    }
    :appeal_and_revise(pick, span) => {
      @act_beside(clerks, :appeal(pick, 1))
      for by in [2, 3] { @act_beside(clerks, :revise(pick, Staffer(by), span, false)) }
    }
  }
}

data ShownPeriod is json.Json { from: Text, through: Text }

data ShownEntry is json.Json {
  event: Text,
  by_name: Text,
  periods: List<ShownPeriod> = [],
  forfeited: List<ShownPeriod> = [],
  caused_by: Int? = none,
}

data ShownClaim is json.Json { in_force: List<ShownPeriod>, history: List<ShownEntry> }

fn days_in(periods: [ShownPeriod]) -> List<Int> {
  [1, 2, 3, 4, 5, 6].filter(n => periods.any(each => each.from <= "2020-01-0{n}" <= each.through))
}

fn ShownEntry.as_model(self) -> ModelEntry {
  ModelEntry {
    event: @event,
    by_name: @by_name,
    days: days_in(@periods),
    forfeited: days_in(@forfeited),
    caused_by: @caused_by,
  }
}

fn compare_with_model(actions: [Action]) {
  with_server(() => {
    clerks = [log_in("admin"), hired("ann"), hired("sam", "supervisor"), hired("tia", "supervisor")]
    for person in 0..3 { expect register(clerks[0], "p{person}") == person + 1 }
    var model = Model {}
    for action in actions { model.act_beside(clerks, action) }

    listed = clerks[0].get("/claims")
    for at, each in model.claims {
      expect listed.text_at("items.{at}.status") == each.status()
      shown = json.decode<ShownClaim>(clerks[0].get("/claims/{at + 1}").body)
      expect days_in(shown.in_force) == each.days
      expect shown.history.map(entry => entry.as_model()) == each.history
    }

    for person in 0..3 {
      for on in 1..=6 {
        expect points_on(clerks[0], person + 1, "2020-01-0{on}") == model.points(person, on)
      }
    }
  })
}

test "the server agrees with a plain list of claims and their days" (actions: Actions) {
  set_time_limit(5m)
  compare_with_model(actions)
}

const veterans_claim = Asked { claimant: 0, veteran: 0, is_disabled: false, by: 1 }

// Random actions seldom build a family whose dates can come back, so this starts from one.
type FamilyAction = revise(Pick, Span?) | suspend(Pick, Span) | lift(Pick) | grant_veteran(Span)
type FamilyActions = List<FamilyAction> where it.size <= 8

test "the server agrees with that list as a family loses and regains days" (
  first: Span,
  second: Span,
  actions: FamilyActions,
) {
  set_time_limit(5m)
  all_days = Span { one_end: 1, other_end: 6 }
  var steps: List<Action> = [
    :enter_and_grant(Asked { ..veterans_claim, claimant: 1 }, all_days),
    :enter_and_grant(Asked { ..veterans_claim, claimant: 2 }, Span { one_end: 2, other_end: 4 }),
    :enter_and_grant(veterans_claim, first),
    :enter_and_grant(veterans_claim, second),
  ]

  for action in actions {
    steps.push(match action {
      :revise(pick, span) => :appeal_and_revise(pick, span)
      :suspend(pick, span) => :suspend(pick, 0, span)
      :lift(pick) => :lift(pick, 0)
      :grant_veteran(span) => :enter_and_grant(veterans_claim, span)
    })
  }

  compare_with_model(steps + [:appeal_and_revise(2, none), :appeal_and_revise(3, none)])
}

// Nor do they often lift a suspension after its dates have gone to someone else.
test "the server agrees with that list whatever comes between a suspension and its lift" {
  set_time_limit(3m)
  spouses = Asked { ..veterans_claim, claimant: 1 }
  (early, middle) = (Span { one_end: 1, other_end: 3 }, Span { one_end: 3, other_end: 4 })
  meanwhile: List<Action> = [
    :enter_and_grant(veterans_claim, Span { one_end: 4, other_end: 4 }),
    :enter_and_grant(spouses, Span { one_end: 3, other_end: 3 }),
    :appeal_and_revise(2, none),
    :suspend(0, 0, Span { one_end: 6, other_end: 6 }),
    :appeal(1, 1),
  ]

  // The spouse has days 4 to 6, and has lost the rest. One side is then suspended for a day.
  compare_with_model([
    :enter_and_grant(spouses, Span { one_end: 1, other_end: 6 }),
    :enter_and_grant(veterans_claim, early),
    :enter_and_grant(veterans_claim, Span { one_end: 1, other_end: 1 }),
    :suspend(each(0, 1), 0, middle),
    each(meanwhile),
    :lift(0, 0),
    :lift(1, 0),
    :suspend(1, 0, early),
    :appeal_and_revise(2, none),
    :lift(1, 0),
  ])
}

// Nor do they often suspend a claim while it's appealed.
test "the server agrees with that list whatever comes between an appeal and its revision" (
  is_veterans: Bool,
  before: FamilyActions,
  during: FamilyActions,
  revised: Span,
) {
  set_time_limit(5m)
  pick: Pick = if is_veterans { 1 } else { 0 }
  var steps: List<Action> = [
    :enter_and_grant(Asked { ..veterans_claim, claimant: 1 }, Span { one_end: 1, other_end: 6 }),
    :enter_and_grant(veterans_claim, Span { one_end: 2, other_end: 5 }),
    :suspend(1, 0, Span { one_end: 2, other_end: 3 }),
  ]

  steps += before.map(action => action.on_claim(pick))
  steps.push(:appeal(pick, 1))
  steps += during.map(action => action.on_claim(pick))
  for overrule in [false, true] { steps.push(:revise(pick, 2, revised, overrule)) }
  compare_with_model(steps)
}

// It suspends or lifts the `picked` one of the first two claims, and revises the other.
fn FamilyAction.on_claim(self, picked: Pick) -> Action {
  match self {
    :revise(_, span) => :appeal_and_revise(if picked == 0 { 1 } else { 0 }, span)
    :suspend(_, span) => :suspend(picked, 0, span)
    :lift(_) => :lift(picked, 0)
    :grant_veteran(span) => :enter_and_grant(veterans_claim, span)
  }
}
