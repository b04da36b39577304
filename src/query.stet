// The library ignores whatever a route doesn't read of its query. That was probably meant to narrow
// the request, so a write would change too much without it, and a list would have too much.
import error
import url
import server/http { Request }

// Fails with a 400 if the query has a name that isn't allowed. Where none is, even an `&` is
// refused, but a bare `?` counts as no query.
pub fn refuse(
  request: Request,
  allowing: [Str] = [],
  take message: error.Sentence = "This route takes no query.",
) {
  claim if succeeds and allowing.is_empty() { request.target().cut('?').1 is none | some("") }

  sent = request.target().cut('?').1 else return
  is_allowed = sent.is_empty()
    or (not allowing.is_empty() and url.parse_query(sent).all(param => allowing.has(param.name)))
  error.check(is_allowed, message)
}
