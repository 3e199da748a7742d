// The veterans, spouses and parents whom claims are about.
import error
import json { Json }
import sql { Row }
import time { Date }
import server/db { Page, Tx }
import server/http { Created }
import server/owned
import server/row_ids { Id }
import server/verbs { Verbs }
import ./access { Adjudicator, People }
import ./case_file { Line }
import ./case_store
import ./points
import ./queries { Only }
import ./route_limits

pub fn add_routes(edit router: http.Router<Text>) {
  router.change("POST /people", add_person)
  router.query("GET /people", find_people)
  router.query("GET /people/:id", show_person)
  router.with(route_limits.for_files, group => group.query("GET /people/:id/points", show_points))
}

// The office's own number for a person. It has one spelling once it's in capitals, because a
// veteran who was registered twice could hold a grant that their spouse's claim never met.
type Reference = Text
  where 1 <= it.size <= 64 and it.bytes.all(c => c.is_letter() or c.is_digit() or c == '-'),
    "must be 1 to 64 letters, digits and hyphens"

data NewPerson is Json { reference: Reference, name: Line }
data Person is Json, Row { id: Id<People>, reference: Text, name: Text }

pub fn add_person(me: Adjudicator, edit tx: Tx, new: NewPerson) -> Created<Person> {
  added = tx.execute_one<Person>("""
    insert into {access.people(me)} (reference, name)
    values ({new.reference.upper_ascii()}, {new.name})
    on conflict (reference) do nothing returning *
    """)
  Created(added else fail error.conflict("someone has that reference", code: "reference_taken"))
}

pub fn exists(me: Adjudicator, edit tx: Tx, id: Int) -> Bool {
  tx.find<Person>(access.people(me), id) is not none
}

data PeopleSearch is http.Query { reference: Reference? = none }

fn find_people(
  me: Adjudicator,
  edit tx: Tx,
  _: Only<PeopleSearch, owned.Wanted<100>>,
  search: PeopleSearch,
  paging: owned.Wanted<100>,
) -> Page<Person> {
  var rows = access.people(me)
  if search.reference is some(reference) {
    rows = rows.where("reference = {reference.upper_ascii()}")
  }

  tx.page<Person>(rows, "id", paging.page())
}

fn show_person(me: Adjudicator, edit tx: Tx, id: Int) -> Person {
  error.found(tx.find<Person>(access.people(me), id))
}

// `on` is today in UTC if it's left out.
data PointsWanted is http.Query { on: Date? = none }
data Points is Json { person_id: Int, on: Date, points: Int }

fn show_points(
  me: Adjudicator,
  edit tx: Tx,
  id: Int,
  _: Only<PointsWanted>,
  wanted: PointsWanted,
) -> Points {
  if not exists(me, edit tx, id) { fail error.not_found() }
  on = wanted.on else time.date(Clock.now())
  file = case_store.read_claims_of(me, edit tx, id)
  Points { person_id: id, on, points: points.held(file, id, on.day_number()) }
}
