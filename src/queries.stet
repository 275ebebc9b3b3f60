// The library skips a query name that no input has, so a misspelled one would change the answer.
import error
import format
import url
import server/http
import server/owned

// A list's `after` and `limit`.
pub type Paging = owned.Wanted<100>

// An input that fails with 400 if the query has a name that's in neither A nor B. Put it before
// those inputs, so that a misspelled name isn't reported as a missing one.
pub type Only<A, B = NoNames> {}

pub data NoNames {}
pub NoNames is http.Query

pub Only<A: http.Query, B: http.Query> is http.Input {
  source = :request
  fn read(request: http.Request, _name: Str) -> Only<A, B> {
    query = request.target().cut('?').1 else ""
    for param in url.parse_query(query) {
      if not names<A>.has(param.name) and not names<B>.has(param.name) {
        fail error.with_field(error.bad_request("isn't a name that this route takes"), param.name)
      }
    }

    Only {}
  }
}

const names<T: http.Query>: List<Text> = format.names_of<T, http.InQuery>().map(name => copy name)
