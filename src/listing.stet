// What every list does with its query string.
import error
import url
import server/db
import server/http
import server/owned

pub type Paging = owned.Wanted<100>

// Returns the page that's asked for. The server library would ignore a mistyped or empty filter,
// and so list everything. This fails with 400 instead.
pub fn page(request: http.Request, paging: Paging, filters: [Str] = []) -> db.PageRequest {
  for given in url.parse_query(request.target().cut('?').1 else "") {
    if given.name is "after" | "limit" { continue }
    if not filters.has(given.name) { fail bad_query(given.name, "this list doesn't take it") }
    if given.value.is_blank() { fail bad_query(given.name, "it can't be empty") }
  }

  paging.page()
}

fn bad_query(name: Str, reason: error.Sentence) -> error.Error {
  error.with_field(error.bad_request(reason), name)
}
