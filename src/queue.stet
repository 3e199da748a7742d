// Searching the queues of claims.
import filters { Filter }
import json { Json }
import sql { Row }
import server/db { Page, Tx }
import server/db_query
import server/http
import server/owned
import server/verbs { Verbs }
import ./access { Adjudicator }
import ./case_file { Kind, Status }
import ./queries { Only }

pub fn add_routes(edit router: http.Router<Text>) { router.query("GET /claims", search_claims) }

// A claim's age is the number of whole days since it was entered.
type AgeInDays = Int where 0 <= it <= 36_500

type Order = oldest | newest

// A claim has to match every field that's given, and any one value of a field that's repeated.
data Search is http.Query {
  kind: List<Kind> = [],
  status: List<Status> = [],
  min_age_days: AgeInDays? = none,
  max_age_days: AgeInDays? = none,
  claimant_id: Int? = none,
  veteran_id: Int? = none,
  entered_by_me: Bool? = none,
  order: Order = :oldest,
}

data Queued is Json, Row {
  id: Int,
  kind: Kind,
  status: Status,
  claimant_id: Int,
  veteran_id: Int,
  entered_by: Text,
  entered_at: Moment,
}

fn search_claims(
  me: Adjudicator,
  edit tx: Tx,
  _: Only<Search, owned.Wanted<100>>,
  search: Search,
  paging: owned.Wanted<100>,
) -> Page<Queued> {
  filter = search.filter(me.caller.id, Clock.now())
  descending = search.order == :newest
  sort = [
    filters.Sort { path: ["entered_at"], descending },
    filters.Sort { path: ["id"], descending },
  ]
  query = db_query.build("claims", filter, sort, _ => claims_table(me))
  query.page_in<Queued>(edit tx, paging.page())
}

fn Search.filter(self, me: Str, now: Moment) -> Filter {
  var tests = List<Filter>()
  if not @kind.is_empty() {
    tests.push(is_one_of("kind", @kind.map(kind => :text(kind.name))))
  }

  if not @status.is_empty() {
    tests.push(is_one_of("status", @status.map(status => :text(status.name))))
  }

  if @min_age_days is some(days) {
    tests.push(filters.compare("entered_at", :at_most, :time(now - 24h * days)))
  }

  if @max_age_days is some(days) {
    tests.push(filters.compare("entered_at", :greater, :time(now - 24h * (days + 1))))
  }

  if @claimant_id is some(id) { tests.push(filters.compare("claimant_id", :equal, :int(id))) }
  if @veteran_id is some(id) { tests.push(filters.compare("veteran_id", :equal, :int(id))) }
  if @entered_by_me is some(is_wanted) {
    is_mine = filters.compare("entered_by", :equal, :text(me))
    tests.push(if is_wanted { is_mine } else { :none_of([is_mine]) })
  }

  :all_of(tests)
}

fn is_one_of(field: Str, values: List<filters.Value>) -> Filter {
  :one_of(:field(filters.Name { text: field }), values)
}

fn claims_table(me: Adjudicator) -> db_query.Table {
  db_query.table(
    access.claims(me),
    fields: [
      db_query.column("id", :int),
      db_query.column("kind", :text),
      db_query.column("status", :text),
      db_query.column("claimant_id", :int),
      db_query.column("veteran_id", :int),
      db_query.column("made_by", :text, named: "entered_by"),
      db_query.column("made_at", :time, named: "entered_at"),
    ],
    rule: filters.everything(),
  )
}
