// Fills the built server to its quotas, with the longest values, changes every row by one sheet,
// kills it, and then has it print the longest lists.
import csv
import exec
import json { Json }
import tasks
import web
import ./helpers/built { call, start }

const bottle_count = 20_000
const field_count = 30

data Saved is Json { id: Text }

fn longest_label(number: Int) -> Text { "Grand Cru ".repeat(19) + number.zero_pad(10) }

fn field_names(from: Int, to: Int) -> List<Text> { List.filled_by(to - from, i => "f{from + i}") }

fn add_bottle(api: web.Client, number: Int) -> Text {
  details = Map.of_pairs(
    List.filled_by(field_count, i => ("f{i}", longest_label(i * bottle_count + number)))
  )
  wine = json.object().put("name", longest_label(number)).put("details", details)
  id = api.post_json<Saved>("/wines", wine.finish()).id
  bottle = json.object()
    .put("vintage", 2020)
    .put("size", longest_label(0))
    .put("details", details)
    .put("stock", 1_000_000)
    .object("prices", json.object().put("shop", 1_000_000))
  api.post_json<Saved>("/wines/{id}/bottles", bottle.finish()).id
}

fn check_list(api: web.Client, ids: [Text], width: Int) {
  layout = json.object()
    .put("title", "Tarif")
    .put("customer", "shop")
    .put("group_by", field_names(0, 4))
    .put("describe", field_names(4, 14))
    .put("index_by", field_names(14, 18))
    .object("page", json.object().put("width", width).put("lines", 500))
  _ = call(api, "PUT", "/templates/all", layout.finish())

  list = built.get_list(api, "all")
  listed = list.pages.flat_map(page => page.lines.filter_map(line => line.bottle_id))
  if listed.sorted() != ids.sorted() { panic("a bottle is lost or repeated") }
  for page in list.pages {
    if page.lines.size > 500 or page.lines.any(line => line.text.char_count() > width) {
      panic("a page overflows")
    }

    if page.lines[page.lines.size - 1].kind is not "bottle" | "index" {
      panic("a page ends on a heading")
    }
  }

  text = call(api, "GET", "/lists/all/text").body
  if text.count(byte => byte == 12) + 1 != list.pages.size { panic("the text has other pages") }
}

// Gives every wine another name, and every bottle a private price.
fn change_every_row(api: web.Client) {
  fetched = call(api, "GET", "/sheet").body.utf8() else panic("a sheet is UTF-8")
  var rows = csv.reader(fetched, ';'), sheet = "id;stamp;name;price.private\n"
  _ = rows.next()
  while rows.next() {
    sheet.add("{rows.row[0]};{rows.row[1]};{rows.row[2].replace("Grand", "Petit")};9,90\n")
  }

  counts = built.send_sheet(api, sheet)
  if counts != built.Counts { wines_changed: bottle_count, bottles_changed: bottle_count } {
    panic("the sheet didn't change every row")
  }
}

fn main() {
  var server = start()
  api = built.owner()

  longest_order = json.object().put("order", List.filled_by(1_000, i => longest_label(i))).finish()
  for name in field_names(0, field_count) { _ = call(api, "PUT", "/fields/{name}", longest_order) }
  ids = tasks.map_index(bottle_count, max_tasks: 32, number => add_bottle(api, number))
  change_every_row(api)

  _ = exec.stop(server, :kill, 0s)
  server = start()
  _ = call(api, "PUT", "/fields/f0", longest_order)
  _ = call(api, "GET", "/fields")
  _ = call(api, "GET", "/wines?limit=200")
  if call(api, "GET", "/sheet").body.split('\n').filter(row => row.contains(";9,90;")).size
      != bottle_count {
    panic("the sheet's prices were lost")
  }

  for width in [40, 200] { check_list(api, ids, width) }

  built.stop(server)
}
