// What the routes for layouts and for clubs both read from a request.
import error
import unicode
import url
import server/http { Request }
import server/owned

pub type Name = Text
  where 1 <= it.char_count() <= 200, not unicode.trim(it).is_empty(), "can't be blank"

// Reads a list's `after` and `limit` from the query string.
pub type Paging = owned.Wanted<100>

// The library skips a parameter that no input reads, so a misspelled filter would list everything.
// This refuses one as the library does an unknown field of a body.
pub fn refuse_other_parameters(request: Request, known: [Str]) {
  query = request.target().cut('?').1 else return
  for parameter in url.parse_query(query) {
    if not known.has(parameter.name) {
      refusal = error.bad_request("isn't a known parameter", code: "unknown_name")
      fail error.with_field(refusal, parameter.name)
    }
  }
}
