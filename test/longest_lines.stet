// Has the built server join the longest lines, in a full cellar whose sizes come in every vintage.
import json
import web
import ./helpers/built { call }

const bottle_count = 20_000
const vintage_count = 9_001  // Each year of four digits, and NM.

fn row(number: Int) -> Text {
  age = number % vintage_count
  vintage = if age == 0 { "" } else { "{10_000 - age}" }
  "Madiran;{vintage};Taille {number / vintage_count};6;20\n"
}

fn lay_out(api: web.Client, width: Int) {
  layout = json.object()
    .put("title", "Tarif")
    .put("customer", "shop")
    .put("join_vintages", true)
    .object("page", json.object().put("width", width).put("lines", 500))
  _ = call(api, "PUT", "/templates/all", layout.finish())
}

fn main() {
  server = built.start()
  api = built.owner()
  rows = List.filled_by(bottle_count, number => row(number))
  _ = built.send_sheet(api, "name;vintage;size;stock;price.shop\n" + rows.join(""))

  lay_out(api, 200)
  list = built.get_list(api, "all")
  ids = list.pages.flat_map(page => page.lines.filter_map(line => line.bottle_ids))
  if ids.size != 3 or Set.of(ids.flat_map(line => line)).size != bottle_count {
    panic("the bottles aren't on one line for each size")
  }

  first = list.pages[0].lines.filter(line => line.kind == "bottle").map(line => line.text.trim())
  years = List.filled_by(vintage_count - 1, i => "{1000 + i}, ").join("")
  if not first.join(" ").starts_with("{years}NM, Taille 0 ..") {
    panic("a vintage is out of place")
  }

  lay_out(api, 40)
  :response(reply) = api.send("/lists/all", web.Request {}) else panic("there was no reply")
  if reply.status != 422 or not reply.body.contains(ids[0][0]) {
    panic("the refusal doesn't name the oldest bottle")
  }

  built.stop(server)
}
