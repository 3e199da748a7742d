// The library ignores a query's unknown fields, and reads an empty one as left out. Either would
// answer a question that wasn't asked.
import error
import format
import url
import server/http

pub data NoFields is http.Query {}

// A handler that reads a query takes this first, with the types that it reads the query into, as
// in `_: Only<Search, Paging>`. It refuses a field that neither has, and one that's empty.
pub type Only<A, B = NoFields> {}

const names_in<T: http.Query>: List<Str> = format.names_of<T, http.InQuery>()

pub Only<A: http.Query, B: http.Query> is http.Input {
  source = :request
  fn read(request: http.Request, _name: Str) -> Only<A, B> {
    (_, query) = request.target().cut('?')
    for field in url.parse_query(query else "") {
      if not names_in<A>.has(field.name) and not names_in<B>.has(field.name) {
        unknown = error.bad_request("isn't a known field", code: "unknown_name")
        fail error.with_field(unknown, field.name)
      }

      // An empty `after` asks for the first page.
      if field.value.is_empty() and field.name != "after" {
        fail error.with_field(error.bad_request("can't be empty"), field.name)
      }
    }

    Only {}
  }
}
