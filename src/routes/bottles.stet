// The routes by which staff keep each wine's bottles, with their prices and stock.
import error
import json { Json }
import server/http { Created, Reply, Request, Response }
import server/verbs { Verbs }
import /src/access { Worker }
import /src/cellar { Bottle, Prices, Stock, Year }
import /src/field { Details, SentDetails }
import /src/label { Label }
import /src/state { database, State }

pub fn add_routes(edit router: http.Router<Text>) {
  router.read("GET /wines/:id/bottles", list)
  router.write("POST /wines/:id/bottles", create)
  router.read("GET /bottles/:id", show)
  router.write("PATCH /bottles/:id", change)
  router.write("POST /bottles/:id/stock", move_stock)
  router.write("DELETE /bottles/:id", delete)
}

data BottleForm is Json {
  vintage: Year?,
  size: Label,
  details: SentDetails = Map(),
  stock: Stock = 0,
  prices: Prices = Prices {},
}

data BottleView is Json {
  id: Text,
  wine_id: Text,
  vintage: Year?,
  size: Label,
  details: Details,
  stock: Stock,
  prices: Prices,
}

data BottleList is Json { bottles: List<BottleView> }

fn view(id: Str, bottle: Bottle) -> BottleView {
  Bottle { wine_id, vintage, size, details, stock, prices } = bottle
  BottleView { id, wine_id, vintage, size, details, stock, prices }
}

fn list(_: Worker, request: Request, id: Str) -> BottleList {
  database.read(request, state => {
    if not state.wines.has(id) { fail error.not_found() }
    BottleList {
      bottles: state.bottles
        .all_with_key(it => it.wine, id)
        .map(row => view(row.key(), row.value())),
    }
  })
}

fn show(_: Worker, request: Request, id: Str) -> BottleView {
  database.read(request, state => view(id, error.found(state.bottles.get(id))))
}

fn create(caller: Worker, request: Request, id: Str, form: BottleForm) -> Response {
  database.write(request, caller, (state, tx) => {
    if not state.wines.has(id) { fail error.not_found() }
    Created(save(edit state, tx.new_id(), id, form)).respond()
  })
}

fn change(caller: Worker, request: Request, id: Str, patch: http.Patch<BottleForm>) -> Response {
  database.write(request, caller, (state, _) => {
    Bottle { wine_id, vintage, size, details, stock, prices } = error.found(state.bottles.get(id))
    current = BottleForm { vintage, size, details: field.as_sent(details), stock, prices }
    http.json_of(200, save(edit state, id, wine_id, patch.applied_to(current)))
  })
}

fn save(edit state: State, id: Str, wine_id: Str, form: BottleForm) -> BottleView {
  BottleForm { vintage, size, details, stock, prices } = form
  schema = state.schema()
  if not schema.field("size").accepts(:text(size)) { fail field.bad_value("size") }

  bottle = Bottle {
    wine_id,
    vintage,
    size,
    details: schema.checked_details(details),
    stock,
    prices,
  }

  if state.bottles.has_conflict(id, bottle) {
    fail error.conflict("The wine already has that vintage in that size.", code: "duplicate")
  }

  state.bottles.put(id, bottle)
  view(id, bottle)
}

data Movement is Json { change: Int }

// A delivery or a sale. Unlike setting the count, this is safe when two people do it at once.
fn move_stock(caller: Worker, request: Request, id: Str, movement: Movement) -> Response {
  database.write(
    request,
    caller,
    (state, _) => http.json_of(200, save_movement(edit state, id, movement.change)),
  )
}

fn save_movement(edit state: State, id: Str, amount: Int) -> BottleView {
  spec before = (old state).bottles.row(id)
  claim succeeds == (before is some(bottle) and 0 <= bottle.stock + amount <= 1_000_000)

  // The stock that's saved is the one in the reply, and no price or other bottle changes.
  claim if succeeds {
    before is some(bottle)
      and result.stock == bottle.stock + amount
      and identical(state.bottles.row(id), some(Bottle { ..bottle, stock: result.stock }))
  }

  claim state.bottles.differs_only_at((old state).bottles, id)

  var bottle = error.found(state.bottles.get(id))
  bottle.stock = cellar.moved_stock(bottle.stock, amount)
    else fail error.conflict("Stock has to stay from 0 to 1,000,000.", code: "stock_out_of_range")
  state.bottles.put(id, bottle)
  view(id, bottle)
}

fn delete(caller: Worker, request: Request, id: Str) -> Response {
  database.write(request, caller, (state, _) => {
    if not state.bottles.has(id) { fail error.not_found() }
    state.bottles.remove(id)
    http.empty(204)
  })
}
