// The library ignores a query that a route doesn't read. One that's sent with a write was probably
// meant to narrow it, and the write would change too much without it.
import error
import url
import server/http { Request }

// Call this before a write that takes no query. A bare `?` counts as none.
pub fn refuse(request: Request) {
  (_, sent) = request.target().cut('?')
  error.check(sent is none | some(""), "This route takes no query.")
}

pub fn has_only(request: Request, names: [Str]) -> Bool {
  (_, sent) = request.target().cut('?')
  url.parse_query(sent else "").all(param => names.has(param.name))
}
