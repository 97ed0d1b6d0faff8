// The server library ignores a query's unknown names. Here a mistyped one would get an answer to
// another question, such as today's card for next week's, so it's refused instead.
import error
import url
import server/http { Request }

// The query of a route that takes no parameters.
pub data Empty {}

// Fails unless each of the request's parameters is one of Q's fields.
pub fn check<Q: record of Owned>(request: Request) {
  var known = List<Text>()
  for part in Q { known.push(part.name) }

  for param in url.parse_query(request.target().cut('?').1 else "") {
    if not known.has(param.name) {
      fail error.with_field(error.bad_request("isn't a parameter of this route"), param.name)
    }
  }
}
