// Adds a maintainer's reads. The library's own `read` would answer one that has a misspelled
// filter, or whose token ended while it was arriving. These routes refuse those.
import error
import serving
import url
import server/http
import server/marks
import server/owned
import server/verbs { Verbs }
import ./access { Arriving, Identity, Maintainer }

// What a handler may do, which is no more than the library allows a `read`.
type Reading = (serving.Traceless, serving.Reads, marks.DbReads)

// Adds a route whose query may only have the parameters that its handler's inputs read.
pub fn add<Inputs: record of http.Input + Parameters, R: http.Reply>(
  edit router: http.Router<Identity>,
  route: verbs.Route<http.Reads, Identity, Reader<Inputs>, Inputs, R>,
  handler: exposed fn(Maintainer, ..Inputs) -> R fails error.Error allowing Reading,
) {
  from handler

  router.read(
    route,
    (reader: Reader<Inputs>, ..inputs) => handler(reader.caller.confirm(), ..inputs),
  )
}

// The caller of a route with these inputs. The library calls `enter` after any 401 or 403, then
// `admit`, and then reads the inputs and calls the handler.
pub check Reader<Inputs> { caller: Arriving }

// This is how `admit` gets the request. It's only given a record, whose fields are read as a
// handler's inputs are.
pub data GivenRequest { request: http.Request }

pub Reader<Inputs: record of http.Input + Parameters> is verbs.Caller<Identity> {
  checks = ["parameters"]

  fn enter(_by: Maintainer, request: http.Request) {
    refuse_other_parameters(request, parameters_of<Inputs>)
  }

  fn admit(take by: Maintainer, given: GivenRequest, edit _tx: verbs.NoDatabase) -> Reader<Inputs> {
    Reader { caller: Arriving(by, given.request) }
  }
}

fn refuse_other_parameters(request: http.Request, known: [Text]) {
  (_, query) = request.target().cut('?')
  for param in url.parse_query(query else "") {
    if not known.has(param.name) {
      fail error.with_field(error.bad_request("isn't a parameter of this route"), param.name)
    }
  }
}

// ## Which parameters a route takes
// The library reads each of a handler's inputs from the query by itself, and skips any name that
// it doesn't know. So only all of them together can say that a name is unknown. The names are
// gathered from their types, when the program is built, since a list that was kept by hand could
// accept a parameter that nothing reads, or refuse a new one.

// The query parameters that one of a handler's inputs reads. For a record, those are its fields.
pub trait Parameters { const names: List<Text> }

pub http.Request is Parameters { names = [] }

// Its fields are private to the library.
pub owned.Wanted<most> is Parameters { names = ["after", "limit"] }

every record of Owned is Parameters {
  names = {
    var fields = List<Text>()
    for field in Self { fields.push(field.name) }
    fields
  }
}

const parameters_of<Inputs: record of http.Input + Parameters>: List<Text> = {
  var names = List<Text>()
  for _<Input> in Inputs { names += Input.names }
  names
}
