// A maintainer's reads. The library would answer one that has a misspelled filter, or whose token
// ended while it was arriving. These routes refuse those.
import error
import serving
import url
import server/http
import server/marks
import server/owned
import server/verbs { Verbs }
import ./access { Identity, Maintainer }

// What a handler may do, which is no more than the library allows a `read`.
type Reading = (serving.Traceless, serving.Reads, marks.DbReads)

// Adds a route whose query may only have the parameters that its handler's inputs read.
pub fn add<Inputs: record of http.Input + Parameters, R: http.Reply>(
  edit router: http.Router<Identity>,
  route: verbs.Route<http.Reads, Identity, Reader<Inputs>, Inputs, R>,
  handler: exposed fn(Maintainer, ..Inputs) -> R fails error.Error allowing Reading,
) {
  from handler

  router.read(route, (reader: Reader<Inputs>, ..inputs) => {
    // The token was looked up when the headers arrived, and a body can be held back after that.
    if reader.had_body { access.confirm_token(reader.maintainer) }
    handler(reader.maintainer, ..inputs)
  })
}

// A maintainer whose parameters have been checked. That comes after a 401 or a 403, and before any
// input is read.
pub check Reader<Inputs> { maintainer: Maintainer, had_body: Bool }

pub data Arrival { request: http.Request }

pub Reader<Inputs: record of http.Input + Parameters> is verbs.Caller<Identity> {
  checks = ["parameters"]

  fn enter(_by: Maintainer, request: http.Request) {
    (_, query) = request.target().cut('?')
    for param in url.parse_query(query else "") {
      if not parameters_of<Inputs>.has(param.name) {
        fail error.with_field(error.bad_request("isn't a parameter of this route"), param.name)
      }
    }
  }

  fn admit(take by: Maintainer, given: Arrival, edit _tx: verbs.NoDatabase) -> Reader<Inputs> {
    Reader { maintainer: by, had_body: given.request.has_body() }
  }
}

// The query parameters that one of a handler's inputs reads. For a record, those are its fields.
pub trait Parameters { const names: List<Text> }

pub http.Request is Parameters { names = [] }
pub owned.Wanted<most> is Parameters { names = ["after", "limit"] }

every record of Owned is Parameters {
  names = {
    var fields = List<Text>()
    for field in Self { fields.push(field.name) }
    fields
  }
}

const parameters_of<Inputs: record of http.Input + Parameters>: List<Text> = {
  var names = List<Text>()
  for _<Input> in Inputs { names += Input.names }
  names
}
