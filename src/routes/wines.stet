// The routes by which staff keep the cellar's wines.
import error
import json { Json }
import server/http { Created, Reply, Request, Response }
import server/verbs { Verbs }
import /src/access { Worker }
import /src/cellar { Wine }
import /src/field { Details, SentDetails }
import /src/label { Label }
import /src/state { database, State }

pub fn add_routes(edit router: http.Router<Text>) {
  router.read("GET /wines", list)
  router.read("GET /wines/:id", show)
  router.write("POST /wines", create)
  router.write("PATCH /wines/:id", change)
  router.write("DELETE /wines/:id", delete)
}

data WineForm is Json { name: Label, details: SentDetails = Map() }
data WineView is Json { id: Text, name: Label, details: Details }
data WinePage { wines: List<WineView>, next: Text? }
WinePage is Json { writes_null = true }

type WinesPerPage = Int where 1 <= it <= 200
data Wanted is http.Query { from: Text = "", limit: WinesPerPage = 50 }

fn view(id: Str, wine: Wine) -> WineView { WineView { id, name: wine.name, details: wine.details } }

fn list(_: Worker, request: Request, wanted: Wanted) -> WinePage {
  database.read(request, state => {
    page = state.wines.all().page(wanted.from, wanted.limit, (id, wine) => view(id, wine))
    WinePage { wines: page.items, next: page.next }
  })
}

fn show(_: Worker, request: Request, id: Str) -> WineView {
  database.read(request, state => view(id, error.found(state.wines.get(id))))
}

fn create(caller: Worker, request: Request, form: WineForm) -> Response {
  database.write(
    request,
    caller,
    (state, tx) => Created(save(edit state, tx.new_id(), form)).respond(),
  )
}

fn change(caller: Worker, request: Request, id: Str, patch: http.Patch<WineForm>) -> Response {
  database.write(request, caller, (state, _) => {
    wine = error.found(state.wines.get(id))
    form = patch.applied_to(WineForm { name: wine.name, details: field.as_sent(wine.details) })
    http.json_of(200, save(edit state, id, form))
  })
}

fn save(edit state: State, id: Str, form: WineForm) -> WineView {
  wine = Wine { name: form.name, details: state.schema().checked_details(form.details) }

  // A wine that was entered twice would have its vintages listed apart.
  for row in state.wines.all_with_key(it => it.name, wine.name.words) {
    if row.key() != id and row.value().details == wine.details {
      fail error.conflict("A wine already has that name and those details.", code: "duplicate")
    }
  }

  state.wines.put(id, wine)
  view(id, wine)
}

fn delete(caller: Worker, request: Request, id: Str) -> Response {
  database.write(request, caller, (state, _) => {
    if not state.wines.has(id) { fail error.not_found() }
    if state.bottles.count_by(it => it.wine, id) > 0 {
      fail error.conflict("Remove the wine's bottles first.", code: "in_use")
    }

    state.wines.remove(id)
    http.empty(204)
  })
}
