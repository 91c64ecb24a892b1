// The routes by which the owner defines fields and their orderings.
import error
import server/http { Request, Response }
import server/verbs { Verbs }
import /src/access { Owner, Worker }
import /src/field { Field, Name, Schema, Value }
import /src/state { database, State }

pub fn add_routes(edit router: http.Router<Text>) {
  router.read("GET /fields", list)

  // allow(mass-assignment): the owner decides every part of a field.
  router.write("PUT /fields/:name", define)
  router.write("DELETE /fields/:name", delete)
}

fn list(_: Worker, request: Request) -> Schema { database.read(request, state => state.schema()) }

fn define(caller: Owner, request: Request, name: Name, new: Field) -> Response {
  if new.flaw(name) is some(flaw) { fail error.bad_request(code: "{flaw}") }

  database.write(request, caller, (state, _) => {
    if not stored_values(state, name).all(value => new.accepts(value)) {
      fail error.conflict(
        "The cellar has a value that the field would no longer take.",
        code: "in_use",
      )
    }

    for row in state.templates.all() {
      if row.value().filters.get(name) is some(filter) and not filter.suits(name, new) {
        fail error.conflict("A template's filter would no longer suit the field.", code: "in_use")
      }
    }

    state.fields.put(name, Frozen.of(new))
    http.json_of(200, new)
  })
}

fn delete(caller: Owner, request: Request, name: Name) -> Response {
  if field.is_built_in(name) { fail error.bad_request(code: "built_in") }

  database.write(request, caller, (state, _) => {
    if not state.fields.has(name) { fail error.not_found() }
    if not stored_values(state, name).is_empty() {
      fail error.conflict("The cellar has values for this field.", code: "in_use")
    }

    if state.templates.all().any(row => row.value().uses_field(name)) {
      fail error.conflict("A template uses this field.", code: "in_use")
    }

    state.fields.remove(name)
    http.empty(204)
  })
}

// The values that the cellar's wines and bottles have for the field `name`.
fn stored_values(state: State, name: Str) -> Set<Value> {
  var values = Set<Value>()
  for row in state.wines.all() {
    if row.value().details.get(name) is some(value) { values.add(value) }
  }

  for row in state.bottles.all() {
    bottle = row.value()
    if name == "size" { values.add(:text(bottle.size)) }
    if bottle.details.get(name) is some(value) { values.add(value) }
  }

  values
}
