// Searching the queues, and refusing a query that would be misread.
import server/scenarios { Reply, anonymous, day, move_clock }
import ./helpers/answers { ids_in }
import ./helpers/bodies { derived, own }
import ./helpers/requests { code_for, deny, enter, grant, log_in, points_on, register }
import ./helpers/setup { Leaders, Office, appoint_leaders, hired, open_office, with_server }

with scenarios

// ## Queues

test "the queues are searched by kind, status and age" {
  with_server(() => {
    Office { ann, bo, vera, lee, .. } = open_office()
    _ = grant(bo, enter(ann, derived("spouse", lee, vera)))
    _ = grant(bo, enter(ann, own("five_point", vera)))
    move_clock(day * 7)
    _ = deny(log_in("bo"), enter(log_in("ann"), own("disability", vera)))
    move_clock(day * 3)
    _ = enter(log_in("bo"), own("disability", lee))
    move_clock(day - 1m)

    // Claims 1 and 2 are now a minute short of 11 days old, 3 is 3 days old, and 4 is 0.
    searcher = log_in("bo")
    searches: List<(Text, List<Int>)> = [
      ("", [1, 2, 3, 4]),
      ("order=newest", [4, 3, 2, 1]),
      ("kind=disability", [3, 4]),
      ("kind=derived&kind=five_point", [1, 2]),
      ("status=suspended", [1]),
      ("status=granted&status=denied", [2, 3]),
      ("kind=disability&status=pending", [4]),
      ("min_age_days=3", [1, 2, 3]),
      ("min_age_days=4", [1, 2]),
      ("max_age_days=0", [4]),
      ("max_age_days=2", [4]),
      ("min_age_days=3&max_age_days=9", [3]),
      ("min_age_days=10&max_age_days=10", [1, 2]),
      ("min_age_days=36500", []),
      ("claimant_id={lee}", [1, 4]),
      ("veteran_id={vera}", [1, 2, 3]),
      ("entered_by_me=true", [4]),
      ("entered_by_me=false", [1, 2, 3]),
    ]

    for (query, ids) in searches { expect ids_in(searcher.get("/claims?{query}")) == ids }
    for query in ["kind=ten", "status=open", "min_age_days=-1", "max_age_days=36501", "after=x"] {
      expect searcher.get("/claims?{query}").status() == 400
    }
  })
}

test "deciding a page of the queue skips nothing on the next" {
  with_server(() => {
    Office { ann, bo, vera, .. } = open_office()
    for _ in 0..3 { _ = enter(ann, own("five_point", vera)) }
    first = bo.get("/claims?status=pending&limit=2")
    expect ids_in(first) == [1, 2]

    for id in ids_in(first) { _ = deny(bo, id) }
    expect ids_in(bo.get("/claims?status=pending&limit=2&after={first.text_at("next")}")) == [3]
  })
}

// ## Mistyped queries

fn is_bad_field(reply: Reply, field: Str) -> Bool {
  reply.status() == 400 and reply.text_at("field") == field
}

fn is_unknown_field(reply: Reply, field: Str) -> Bool {
  is_bad_field(reply, field) and reply.text_at("code") == "unknown_name"
}

test "a mistyped question about points is refused, and isn't answered for today" {
  with_server(() => {
    Office { ann, bo, vera, .. } = open_office()
    _ = grant(bo, enter(ann, own("disability", vera)))
    path = "/people/{vera}/points"
    expect points_on(ann, vera, "2019-12-31") == 0 and ann.get(path).int_at("points") == 10
    expect is_unknown_field(ann.get("{path}?date=2019-12-31"), "date")
    expect is_unknown_field(ann.get("{path}?on=2019-12-31&date=x"), "date")
    expect is_bad_field(ann.get("{path}?on="), "on")
  })
}

test "a mistyped search is refused, and doesn't list everything" {
  with_server(() => {
    (admin, ann) = (log_in("admin"), hired("ann"))
    expect is_unknown_field(admin.get("/claims?state=pending"), "state")
    expect is_unknown_field(admin.get("/claims?claimant=5"), "claimant")
    expect is_unknown_field(admin.get("/people?name=x"), "name")
    expect is_unknown_field(admin.get("/staff?role=supervisor"), "role")
    expect is_bad_field(admin.get("/people?reference="), "reference")
    expect is_bad_field(admin.get("/claims?claimant_id="), "claimant_id")
    expect is_bad_field(admin.get("/claims?entered_by_me="), "entered_by_me")
    expect admin.get("/claims?status=pending&status=denied&limit=1&after=").status() == 200

    expect anonymous().get("/claims?state=pending").status() == 401
    expect ann.get("/staff?role=supervisor").status() == 403
  })
}

test "the routes that show one person or one claim don't look at a query" {
  with_server(() => {
    Office { ann, vera, .. } = open_office()
    id = enter(ann, own("five_point", vera))
    for path in ["/people/{vera}", "/claims/{id}"] {
      (plain, asked) = (ann.get(path), ann.get("{path}?x=1&on="))
      expect plain.status() == 200 and asked.status() == 200 and asked.body == plain.body
    }
  })
}

// Each route that takes a query, with its fields as README.md gives them.
table Asking | path: Str          | fields: Str {
  people     | "/people"          | "reference limit after"
  points     | "/people/1/points" | "on"
  staff      | "/staff"           | "after"
  claims     | "/claims"          | "kind status min_age_days max_age_days claimant_id veteran_id entered_by_me order limit after"
}

// Every route's fields, each with a value that fits it, and some that no route takes.
const query_pairs: List<(Text, Text)> = [
  ("reference", "vera"),
  ("on", "2020-01-01"),
  ("kind", "derived"),
  ("status", "pending"),
  ("min_age_days", "1"),
  ("max_age_days", "1"),
  ("claimant_id", "1"),
  ("veteran_id", "1"),
  ("entered_by_me", "true"),
  ("order", "newest"),
  ("limit", "1"),
  ("after", ""),
  ("On", "2020-01-01"),
  ("kind[]", "derived"),
  ("after ", "x"),
  ("id", "1"),
  ("é", "x"),
]

test "any field on any route is either one that it takes, with a value, or refused" {
  route = each(Asking.all)
  with_server(() => {
    admin = log_in("admin")
    _ = register(admin, "vera")
    takes = route.fields.words().list()
    for (name, value) in query_pairs {
      // It's tried alone, and on each side of a field that's fine.
      (other, fitting) = query_pairs.first_where(pair => takes.has(pair.0)) else panic("no field")
      for around in ["@", "{other}={fitting}&@", "@&{other}={fitting}"] {
        if name == other and around != "@" { continue }
        for ending in ["={value}", "=", ""] {
          pair = "{name.percent_encode()}{ending}"
          reply = admin.get("{route.path}?{around.replace("@", pair)}")
          if not takes.has(name) {
            expect is_unknown_field(reply, name)
          } else if ending.size <= 1 and name != "after" {
            expect is_bad_field(reply, name)
          } else {
            expect reply.status() == 200
          }
        }
      }
    }
  })
}

test "the staff list refuses an `after` that it never gave, and doesn't say that there's no staff" {
  with_server(() => {
    Leaders { admin, .. } = appoint_leaders()
    for name in ["vera", "lee"] { _ = register(admin, name) }
    from_people = admin.get("/people?limit=1").text_at("next")
    for after in ["null", "undefined", "None", "sam", from_people[..]] {
      expect is_bad_field(admin.get("/staff?after={after}"), "after")
    }

    expect admin.get("/staff?after=").int_at("items.size") == 3
  })
}

test "each list shows every item once by its own `next`, and refuses any other `after`" {
  set_time_limit(2m)
  with_server(() => {
    admin = log_in("admin")
    for n in 0..120 {
      _ = enter(admin, own("five_point", register(admin, "veteran-{n}")))
      if n > 0 { _ = code_for(admin, "clerk-{n}") }
    }

    paths = ["/people", "/claims", "/staff"]
    nexts = paths.map(path => admin.get(path).text_at("next"))
    for at, path in paths {
      next = nexts[at]
      (first, last) = (admin.get(path), admin.get("{path}?after={next}"))
      ids = [first, last].flat_map(page => {
        List.filled_by(page.int_at("items.size"), i => page.text_at("items.{i}.id"))
      })

      expect ids.size == 120 and Set.of(ids).size == 120 and not last.contains(`"next"`)

      // No page ends before its 100th item, and the last page has no `next`.
      wrong: List<Text> = ["null", "0", " ", "é", "\0", ids[0], ids[98], ids[119]]
      damaged: List<Text> = [next[1..], next[..next.size - 1], "{next}0", next.upper_ascii()]
      for after in wrong + damaged + nexts.filter(other => other != next) {
        expect admin.get("{path}?after={after.percent_encode()}").status() == 400
      }
    }
  })
}
