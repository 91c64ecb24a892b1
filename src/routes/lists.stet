// The routes that make a price list from a template and the cellar as it is now.
import error
import json { Json }
import server/http { Request, Response }
import server/verbs { Verbs }
import /src/access { Worker }
import /src/field { Name }
import /src/list/price_list { PageTooShort, PriceList }
import /src/list/selection { Item }
import /src/state { database, State }

pub fn add_routes(edit router: http.Router<Text>) {
  // These limits leave room for the longest list that the quotas allow.
  router.with(http.Options { memory: 2 << 30, cpu: 60s, time_limit: 2m }, group => {
    group.read("GET /lists/:name", as_json)
    group.read("GET /lists/:name/text", as_text)
  })
}

fn as_json(_: Worker, request: Request, name: Name) -> Response {
  database.read(request, state => http.json_of(200, make(state, name))) catch PageTooShort(short) {
    refusal(short)
  }
}

fn as_text(_: Worker, request: Request, name: Name) -> Response {
  database.read(
    request,
    state => http.text(200, make(state, name).plain_text()),
  ) catch PageTooShort(short) {
    refusal(short)
  }
}

fn make(state: State, name: Str) -> PriceList {
  layout = error.found(state.templates.get(name))
  items = state.bottles.all().map(row => {
    bottle = row.value()
    Item(row.key(), bottle, state.wines.get(bottle.wine_id) else panic("every bottle has its wine"))
  })

  price_list.make(items, layout, state.schema())
}

data Refusal is Json { error: Text, message: Text, bottle_id: Text, lines_needed: Int }

fn refusal(short: PageTooShort) -> Response {
  body = Refusal {
    error: "page_too_short",
    message: "A bottle and its headings don't fit on one page.",
    bottle_id: short.bottle_id,
    lines_needed: short.lines_needed,
  }

  http.json(422, json.encode(body))
}
