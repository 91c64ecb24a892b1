// The routes by which the owner keeps templates.
import error
import json { Json }
import server/http { Request, Response }
import server/verbs { Verbs }
import /src/access { Owner, Worker }
import /src/field { Name }
import /src/state { database }
import /src/template { Template }

pub fn add_routes(edit router: http.Router<Text>) {
  router.read("GET /templates", list)
  router.read("GET /templates/:name", show)

  // allow(mass-assignment): the owner decides every part of a template.
  router.write("PUT /templates/:name", define)
  router.write("DELETE /templates/:name", delete)
}

data TemplateList is Json { templates: Map<Text, Template> }

fn list(_: Worker, request: Request) -> Response {
  database.read(request, state => http.json_of(200, TemplateList {
    templates: state.templates.all().to_map(),
  }))
}

fn show(_: Worker, request: Request, name: Name) -> Template {
  database.read(request, state => error.found(state.templates.get(name)))
}

fn define(caller: Owner, request: Request, name: Name, new: Template) -> Response {
  database.write(request, caller, (state, _) => {
    new.validate(state.schema())
    state.templates.put(name, new)
    http.json_of(200, new)
  })
}

fn delete(caller: Owner, request: Request, name: Name) -> Response {
  database.write(request, caller, (state, _) => {
    if not state.templates.has(name) { fail error.not_found() }
    state.templates.remove(name)
    http.empty(204)
  })
}
