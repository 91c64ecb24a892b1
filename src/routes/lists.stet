// The routes that make a price list from a template and the cellar as it is now.
import error
import json { Json }
import server/http { Request, Response }
import server/verbs { Verbs }
import /src/access { Worker }
import /src/field { Name }
import /src/list/price_list { PageTooShort, PriceList }
import /src/list/selection { Item }
import /src/state { database, State }
import /src/template { Height }
import ./limits

pub fn add_routes(edit router: http.Router<Text>) {
  router.with(limits.whole_cellar, group => {
    group.read("GET /lists/:name", as_json)
    group.read("GET /lists/:name/text", as_text)
  })
}

fn as_json(_: Worker, request: Request, name: Name) -> Response {
  database.read(request, state => http.json_of(200, make(state, name))) catch PageTooShort(short) {
    refusal(short)
  }
}

fn as_text(_: Worker, request: Request, name: Name) -> Response {
  database.read(request, state => text_reply(make(state, name))) catch PageTooShort(short) {
    refusal(short)
  }
}

// The text goes to customers, so its warnings are in the headers.
fn text_reply(list: PriceList) -> Response {
  alike = Set.of(list.look_alike.flat_map(ids => ids))
  http.text(200, list.plain_text())
    .header("unpriced-bottles", "{list.unpriced.size}")
    .header("look-alike-wines", "{alike.size}")
}

fn make(state: State, name: Str) -> PriceList {
  layout = error.found(state.templates.get(name))
  price_list.make(all_items(state), layout, state.schema())
}

fn all_items(state: State) -> List<Item> {
  spec rows = state.bottles.entries()
  claim result.all_distinct(item => item.bottle_id)
  claim result.size == rows.size and every at, (id, bottle) in rows {
    result[at].bottle_id == id
      and state.wines.row(bottle.wine_id) is some(wine)
      and selection.is_item_for(result[at], bottle, wine)
  }

  state.bottles.all().keys().map(id => {
    bottle = state.bottles.get(id) else panic("its key was just read")
    Item(id, bottle, state.wine_of(bottle))
  })
}

data Refusal is Json { error: Text, message: Text, bottle_id: Text, lines_needed: Int }

fn refusal(short: PageTooShort) -> Response {
  body = Refusal {
    error: "page_too_short",
    message: refusal_message(short.lines_needed),
    bottle_id: short.bottle_id,
    lines_needed: short.lines_needed,
  }

  http.json(422, json.encode(body))
}

fn refusal_message(lines_needed: Int) -> Text {
  problem = "A bottle and its headings don't fit on one page."
  if Height.of(lines_needed) is not none { return problem }
  "{problem} No page can be that long, so widen the page or print fewer details."
}
