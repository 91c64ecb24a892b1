// Has the built server take and give sheets of 20,000 rows, and files of the largest size.
import web
import ./helpers/built { Counts, call, send_sheet, sheet_request }

const max_bytes = 16 << 20

fn within_ten_seconds<T, E>(work: fn() -> T fails E) -> T fails E {
  began = Clock.monotonic()
  answer = work()
  if Clock.monotonic() - began > 10s { panic("a sheet took over ten seconds") }
  answer
}

fn expect_counts(api: web.Client, sheet: Str, expected: Counts) {
  if within_ten_seconds(() => send_sheet(api, sheet)) != expected { panic("the counts are wrong") }
}

fn expect_refusal(api: web.Client, path: Url, sheet: Str, status: Int, words: Str) {
  :response(reply) = api.send(path, sheet_request(sheet)) else panic("there was no reply")
  if reply.status != status or not reply.body.contains(words) { panic("the refusal is wrong") }
}

fn new_wines(count: Int) -> Text {
  "name;size\n" + List.filled_by(count, i => "Clos {i};75 cl\n").join("")
}

fn fetch_rows(api: web.Client) -> List<Text> {
  body = within_ten_seconds(() => call(api, "GET", "/sheet")).body
  (body.utf8() else panic("a sheet is UTF-8")).lines().map(row => copy row)
}

fn with_private_price(row: Str) -> Text {
  var cells = row.split(';').map(text => copy text)
  cells[8] = "9,90"
  cells.join(";")
}

fn main() {
  server = built.start()
  api = built.owner()
  first = "name;vintage;size\nVouvray;2019;75 cl\nVouvray;2020;75 cl\n"
  expect_counts(api, first, Counts { wines_added: 1, bottles_added: 2 })

  expect_refusal(api, "/sheet", new_wines(19_999), 409, "20,000 kinds of bottle")
  expect_refusal(api, "/sheet?preview=true", new_wines(19_999), 409, "20,000 kinds of bottle")
  expect_refusal(api, "/sheet", new_wines(800_000), 409, "at most 20,000")
  expect_refusal(api, "/sheet", "name;size\n" + "a;b\n".repeat(4_000_000), 422, `"row":102,`)
  blank = "name" + "\n".repeat(max_bytes - 4)
  expect_counts(api, blank, Counts {})
  expect_refusal(api, "/sheet", blank + "\n", 413, "too_large")
  if fetch_rows(api).size != 3 { panic("a refused sheet added something") }

  expect_counts(api, new_wines(19_998), Counts { wines_added: 19_998, bottles_added: 19_998 })
  expect_refusal(api, "/sheet", new_wines(19_998), 422, "duplicate")
  rows = fetch_rows(api)
  for i, row in rows[3..] {
    if not row.contains(";Clos {i};") { panic("the additions aren't in row order") }
  }

  priced = [copy rows[0]] + rows[1..].map(row => with_private_price(row))
  expect_counts(api, priced.join("\r\n"), Counts { bottles_changed: 20_000 })

  _ = call(api, "PUT", "/fields/region", `{}`)
  stamps = fetch_rows(api)[1..].map(row => row.split(';').list()[..2].join(";"))
  delivery = "id;stamp;stock;wine.region\n" + stamps.map(row => "{row};6;Loire\n").join("")
  expect_counts(api, delivery, Counts { wines_changed: 19_999, bottles_changed: 20_000 })
  expect_refusal(api, "/sheet", new_wines(800_000), 422, `"row":101,"error":"ambiguous"`)

  built.stop(server)
}
