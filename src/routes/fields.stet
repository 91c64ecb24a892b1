// The routes by which the owner defines fields and their orderings.
import error
import server/http { Request, Response }
import server/verbs { Verbs }
import /src/access { Owner }
import /src/field { Field, Name }
import /src/state { database }

pub fn add_routes(edit router: http.Router<Text>) {
  // allow(mass-assignment): the owner decides every part of a field.
  router.write("PUT /fields/:name", define)
}

fn define(caller: Owner, request: Request, name: Name, new: Field) -> Response {
  if new.flaw(name) is some(flaw) { fail error.bad_request(code: "{flaw}") }

  database.write(request, caller, (state, _) => {
    state.fields.put(name, new)
    http.json_of(200, new)
  })
}
