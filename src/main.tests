// These tests run the real server on a simulated network, disk and clock.
import json
import tasks
import server/access_test
import server/request_search
import server/scenarios { TestClient, anonymous, as_user, kill, power_loss, start }
import ./scenes/helpers/cellars {
  Huet, open_huet, add_bottle, add_chablis, add_wine, chablis_details, create, deliver, move_stock,
  open_cellar, sell, set_stock, shop_price, stock_of,
}
import ./scenes/helpers/grids { Grid, fetch_grid, repriced, send_grid, send_sheet, summary }
import ./scenes/helpers/layouts {
  Layout, expect_too_short, first_page, for_restaurants, for_shops, lay_out,
}
import ./scenes/helpers/people { hire, log_in, with_key }

with scenarios

// Runs a scene on a new server, whose owner is odile.
pub fn with_server(scene: fn()) {
  scenarios.run(main, settings: ["OWNER_NAME=odile", "OWNER_PASSWORD=odile password"], scene)
}

// Runs a scene on a server that has yet to be started. It starts as the earlier releases did, until
// a start sets RELEASE to "this".
pub fn with_earlier_release(scene: fn()) {
  scenarios.run(either_release, autostart: false, settings: ["RELEASE=earlier"], scene)
}

fn either_release() -> u8 {
  if Env.get("RELEASE") != "earlier" { return main() }
  earlier_release() catch _ { return 1 }
  0
}

// Starts as the earlier releases did, which added an owner for each name and removed none.
fn earlier_release() {
  with saved_state.Store = database.open() {
    members.add_admin_from_env("OWNER_NAME", "OWNER_PASSWORD", database, role: 1)
    http_config = http.Config { staff_role: 1 }
    http.serve(
      "127.0.0.1",
      8090,
      http_config,
      sign_in,
      http.coded_errors,
      add_routes,
      store: database.upkeep(),
    )
  }
}

test "a sheet sets a stock only if it's still as fetched" {
  with_server(() => {
    Huet { ann, a, b, .. } = open_huet()
    var grid = fetch_grid(ann)
    grid.set(2, "stock", "30")
    grid.set(3, "stock", "12")
    sell(ann, a, 1)
    expect send_grid(ann, grid) == ["2 stale stock"] and stock_of(ann, b) == 0

    grid.set(2, "stock", "24")
    expect send_grid(ann, grid) == ["bottles_changed 1"]
    expect stock_of(ann, a) == 23 and stock_of(ann, b) == 12
    expect send_grid(ann, grid) == ["3 stale stock"]
  })
}

const new_wines = """
  name;vintage;size;stock;price.shop;wine.producer
  Clos d’Or;2020;75 cl;6;18.5;"Roy; père et fils"
  Clos d'Or;;Magnum;;40;"Roy; père et fils"
  '=Brut;;75 cl;3;;
  """

test "a sheet adds wines and bottles in row order, and only once" {
  with_server(() => {
    ann = open_huet().ann
    expect summary(send_sheet(ann, new_wines)) == ["wines_added 2", "bottles_added 3"]
    expect ann.get("/wines").text_at("wines.2.name") == "=Brut"

    grid = fetch_grid(ann)
    expect grid.column("name")[2..] == ["Clos d'Or", "Clos d'Or", "'=Brut"]
    expect grid.column("stock")[2..] == ["6", "0", "3"]
    expect send_grid(ann, grid).is_empty()
    expect summary(send_sheet(ann, new_wines)) == ["2 duplicate", "3 duplicate", "4 duplicate"]
  })
}

test "a sheet with faulty rows is told each, and adds nothing" {
  with_server(() => {
    ann = open_huet().ann
    text = "name;size;price.shop\nChinon;75 cl;19\n;;\nChinon;Magnum;1.250\n;75 cl;12\n"
    expect summary(send_sheet(ann, text)) == ["4 bad_value price.shop", "5 bad_value name"]
    expect summary(send_sheet(ann, text.replace("shop", "shops"))) == ["1 bad_column price.shops"]
    expect summary(send_sheet(ann, "name\nChinon")) == ["2 bad_value size"]
    expect not ann.get("/wines").contains("Chinon")
  })
}

test "a sheet's row that's copied without its id is the later one's fault, whatever its stamp" {
  with_server(() => {
    ann = open_huet().ann
    var grid = fetch_grid(ann)
    grid.rows.insert(1, copy grid.rows[2])
    grid.set(2, "id", "")
    expect send_grid(ann, grid) == ["4 duplicate"]

    grid.set(4, "vintage", "2021")
    expect send_grid(ann, grid) == ["bottles_added 1", "bottles_changed 1"]
  })
}

test "a sheet that repeats an idempotency key gets its first reply, and a preview leaves the key" {
  with_server(() => {
    ann = open_huet().ann
    keyed = ann.with_header("idempotency-key", "spring")
    preview = send_sheet(keyed, new_wines, "?preview=true")
    expect fetch_grid(ann).rows.size == 3
    for _ in 0..2 { expect send_sheet(keyed, new_wines).body == preview.body }
    expect fetch_grid(ann).rows.size == 6
    expect send_sheet(keyed, "name;size").text_at("error") == "key_reused"
  })
}

test "of two sheets at once, one is saved, while a sale stands and a list shows all or none of it" {
  with_server(() => {
    Huet { owner, ann, a, b, .. } = open_huet()
    deliver(ann, b, 1)
    lay_out(owner, for_shops)
    sheets = [repriced(ann, 70).text(), repriced(ann, 71).text()]
    replies = simulate(only: [], () => tasks.map_index(4, i => match i {
      0 | 1 => send_sheet(ann, sheets[i])
      2 => move_stock(with_key(owner, "sale"), a, -1)
      else => owner.get("/lists/shops/text")
    }))

    winner = if replies[0].status() == 200 { 0 } else { 1 }
    expect summary(replies[winner]) == ["bottles_changed 2"]
    expect summary(replies[1 - winner]) == ["2 stale", "3 stale"]
    expect fetch_grid(ann).column("price.shop") == ["7{winner},00", "7{winner},00"]
    expect stock_of(ann, a) == 23
    expect replies[3].body.contains("26,50") == replies[3].body.contains("250,00")
  })
}

test "whatever fails, a sheet is saved whole or not at all, and a retry saves it once" {
  with_server(() => {
    ann = open_huet().ann
    before = fetch_grid(ann)
    var grid = repriced(ann, 70)
    grid.add(";;Chinon;2021;Magnum;;;60;;;;;")
    keyed = ann.with_header("idempotency-key", "rise")
    reply = simulate(() => send_sheet(keyed, grid.text()))

    after = fetch_grid(ann)
    is_whole = after.column("price.shop") == ["70,00", "70,00", "60,00"]
    is_untouched = after == before and ann.get("/wines").int_at("wines.size") == 1
    expect is_whole or (is_untouched and reply.end is not :status(200))

    expect send_grid(keyed, grid) == ["wines_added 1", "bottles_added 1", "bottles_changed 2"]
    power_loss()
    start([])
    expect fetch_grid(ann).column("price.shop") == ["70,00", "70,00", "60,00"]
  })
}

// A cellar with one wine, from the Loire, whose bottle `a` is sold out.
data Loire { owner: TestClient, wine: Text, a: Text }

fn define_producer_and_region(owner: TestClient) {
  for name in ["producer", "region"] { expect owner.put("/fields/{name}", `{}`).status() == 200 }
}

fn open_loire() -> Loire {
  owner = log_in("odile")
  define_producer_and_region(owner)
  wine = create(owner, "/wines", `{"name":"Vouvray","details":{"region":"Loire"}}`)
  a = create(owner, "/wines/{wine}/bottles", `{"vintage":2019,"size":"75 cl","prices":{"shop":20}}`)
  Loire { owner, wine, a }
}

test "a sheet that's sent again doesn't bring back the bottles that were sold" {
  with_server(() => {
    Loire { owner, a, .. } = open_loire()
    var grid = fetch_grid(owner)
    grid.set(2, "stock", "12")
    expect send_grid(owner, grid) == ["bottles_changed 1"]
    sell(owner, a, 12)
    kill()
    start([])

    grid.set(2, "price.shop", "22")
    for query in ["?preview=true", ""] {
      expect summary(send_sheet(owner, grid.text(), query)) == ["2 stale stock"]
      expect stock_of(owner, a) == 0 and shop_price(owner, a) == "20.00"
    }

    grid.set(2, "stock", "0")
    expect send_grid(owner, grid) == ["bottles_changed 1"]
    expect stock_of(owner, a) == 0 and shop_price(owner, a) == "22.00"
  })
}

test "a stock that has come back has changed, and one that a request left alone hasn't" {
  with_server(() => {
    Loire { owner, a, .. } = open_loire()
    var grid = fetch_grid(owner)
    deliver(owner, a, 6)
    set_stock(owner, a, 0)
    grid.set(2, "stock", "12")
    expect send_grid(owner, grid) == ["2 stale stock"]

    grid = fetch_grid(owner)
    grid.set(2, "stock", "12")
    expect summary(send_sheet(owner, grid.text(), "?preview=true")) == ["bottles_changed 1"]
    set_stock(owner, a, 0)
    expect move_stock(with_key(owner, "sale"), a, -1).status() == 409
    expect send_grid(owner, grid) == ["bottles_changed 1"] and stock_of(owner, a) == 12
  })
}

// Stocks are small, so that they often come back to a figure.
type SmallStock = Int where 0 <= it <= 1

type StockStep =
  | by_movement(SmallStock)
  | by_patch(SmallStock)
  | by_sheet(SmallStock)
  | oversell
  | reprice_and_undo
  | crash

fn with_stock(take grid: Grid, stock: Int) -> Grid {
  grid.set(2, "stock", "{stock}")
  grid
}

test "a sheet may set a stock just if nothing has changed it since the fetch" (
  steps: [StockStep; 12],
) {
  with_server(() => {
    Loire { owner, wine, a } = open_loire()
    other = add_bottle(owner, wine, 2020, stock: 6, shop: 20)

    // The stock after each step, and the sheet that was fetched then.
    var stocks: List<Int> = [0], sheets: List<Grid> = [fetch_grid(owner)]
    for at, step in steps {
      match step {
        :by_movement(stock) => expect move_stock(owner, a, stock - stocks[at]).status() == 200
        :by_patch(stock) => set_stock(owner, a, stock)
        :by_sheet(stock) => {
          expect send_sheet(owner, with_stock(sheets[at], stock).text()).status() == 200
        }
        :oversell => expect owner.post("/bottles/{a}/stock", `{"change":-3}`).status() == 409
        :reprice_and_undo => {
          expect owner.patch("/bottles/{a}", `{"prices":{"shop":21}}`).status() == 200
          expect send_grid(owner, repriced(owner, 20)) == ["bottles_changed 1"]
        }
        :crash => {
          power_loss()
          start([])
        }
      }

      deliver(owner, other, 1)
      stocks.push(match step {
        :by_movement(stock) | :by_patch(stock) | :by_sheet(stock) => stock
        else => stocks[at]
      })

      sheets.push(fetch_grid(owner))
      for fetched_at, grid in sheets {
        has_changed = stocks[fetched_at..].any(stock => stock != stocks[fetched_at])
        expect summary(send_sheet(owner, with_stock(grid, 12).text(), "?preview=true"))
          == [if has_changed { "2 stale stock" } else { "bottles_changed 1" }]
        expect send_grid(owner, grid).is_empty()
      }

      expect stock_of(owner, a) == stocks[at + 1]
    }
  })
}

test "a misspelled preview is refused, saves nothing and leaves the key" {
  with_server(() => {
    Loire { owner, a, .. } = open_loire()
    var grid = fetch_grid(owner)
    grid.set(2, "price.shop", "22")
    keyed = owner.with_header("idempotency-key", "trial")
    for (query, name) in [
      ("?preveiw=true", "preveiw"),
      ("?Preview=true", "Preview"),
      ("?preview=false&dry_run=true", "dry_run"),
    ] {
      expect_bad_parameter(send_sheet(keyed, grid.text(), query), name)
      expect shop_price(owner, a) == "20.00"
    }

    expect summary(send_sheet(keyed, grid.text(), "?preview=true")) == ["bottles_changed 1"]
    expect shop_price(owner, a) == "20.00"
    expect send_grid(keyed, grid) == ["bottles_changed 1"] and shop_price(owner, a) == "22.00"
  })
}

// A parameter with no name, as in ?=true, has no `field` to report.
fn expect_bad_parameter(reply: scenarios.Reply, name: Str) {
  expect reply.status() == 400 and reply.text_at("error") == "bad_request"
  expect if name == "" { not reply.body.contains("field") } else { reply.text_at("field") == name }
}

type Parameter = Text where it.size <= 40 and it != "preview"

test "a sheet is never saved with a parameter that the route doesn't know" (names: [Parameter; 8]) {
  with_server(() => {
    owner = open_loire().owner
    before = fetch_grid(owner)
    near_misses: List<Text> = ["", "?preview", "preview ", "preview[]", "x;preview", "PREVIEW"]
    for name in near_misses + names.map(name => "{name}") {
      for form in [
        "?*=true", "?*=", "?preview=true&*=1", "?*=1&preview=false", "?preview=no!&*=1",
      ] {
        query = form.replace("*", name.percent_encode())
        expect_bad_parameter(send_sheet(owner, "name;size\nChinon;75 cl", query), name)
      }
    }

    expect fetch_grid(owner) == before
  })
}

const short_sheet = "name;vintage;size;stock;price.shop\nVouvray;2019;75 cl;6;30"

fn short_sheet_with(heading: Str, text: Str) -> Text {
  short_sheet.replace("\n", ";{heading}\n") + ";{text}"
}

test "a sheet that leaves out a wine's column doesn't enter that wine twice" {
  with_server(() => {
    Loire { owner, wine, .. } = open_loire()
    for text in [short_sheet, short_sheet_with("wine.producer", "")] {
      for query in ["?preview=true", ""] {
        reply = send_sheet(owner, text, query)
        expect summary(reply) == ["2 ambiguous wine.region"]
        expect reply.text_at("problems.0.message").contains("Add the column wine.region")
      }
    }

    whole = short_sheet_with("wine.region", "Loire")
    expect summary(send_sheet(owner, whole)) == ["2 duplicate"]
    expect summary(send_sheet(owner, whole.replace("2019", "2020"))) == ["bottles_added 1"]
    expect owner.get("/wines").int_at("wines.size") == 1
    expect owner.get("/wines/{wine}/bottles").int_at("bottles.size") == 2
  })
}

test "a short sheet adds a wine that differs in a column that it has" {
  text = each(short_sheet_with("wine.producer", "Huet"), short_sheet.replace("Vouvray", "Chinon"))
  with_server(() => {
    expect summary(send_sheet(open_loire().owner, text)) == ["wines_added 1", "bottles_added 1"]
  })
}

test "an empty cell makes a wine with no value, which a short sheet then joins" {
  with_server(() => {
    owner = open_loire().owner
    expect summary(send_sheet(owner, short_sheet_with("wine.region", "")))
      == ["wines_added 1", "bottles_added 1"]
    expect summary(send_sheet(owner, short_sheet.replace("2019", "2020"))) == ["bottles_added 1"]
    expect fetch_grid(owner).column("wine.region") == ["Loire", "", ""]
  })
}

test "a formula after a comma is marked, and the name reads back as it was" {
  names: List<Text> = [
    "X,=1+1,",
    "X,'=1+1,",
    "Y, @SUM(1),-2",
    `Z;,"+3"`,
    "Roy, père et fils",
    "Hoogh, 't Zand",
  ]
  with_server(() => {
    owner = open_loire().owner
    for name in names {
      wine = create(owner, "/wines", json.object().put("name", name).finish())
      _ = add_bottle(owner, wine, 2020, stock: 6, shop: 20)
    }

    grid = fetch_grid(owner)
    expect grid.column("name")[1..5] == ["X,'=1+1,", "X,''=1+1,", "Y,' @SUM(1),'-2", `Z;,'"+3"`]
    expect grid.column("name")[5..] == names[4..]
    expect send_grid(owner, grid).is_empty()

    for id in grid.column("id") {
      wine = owner.get("/bottles/{id}").text_at("wine_id")
      for path in ["/bottles/{id}", "/wines/{wine}"] { expect owner.delete(path).status() == 204 }
    }

    expect send_grid(owner, grid.only(grid.rows[0][2..])) == ["wines_added 7", "bottles_added 7"]
    wines = owner.get("/wines")
    expect List.filled_by(7, at => wines.text_at("wines.{at}.name")) == ["Vouvray"] + names
  })
}

// The next two tests find each route by themselves, including any that's added later.
fn set_up_team(name: Str) -> access_test.Customer {
  owner = open_cellar()
  clerk = hire(owner, name)
  wine = add_wine(clerk, "Chablis", chablis_details.replace("Droin", name))
  bottle =
    create(clerk, "/wines/{wine}/bottles", `{"size":"75 cl","stock":2,"prices":{"restaurant":18}}`)
  expect clerk.post("/bottles/{bottle}/stock", `{"change":-1}`).status() == 200
  lay_out(owner, Layout { ..for_restaurants, group_by: ["region"], describe: ["producer"] })
  expect send_sheet(clerk, "name;size;stock\nSheet of {name};75 cl;3\n").status() == 200
  for path in ["/sheet", "/templates/chr", "/lists/chr", "/lists/chr/text"] {
    expect clerk.get(path).status() == 200
  }

  // The access test makes up filters in pairs, with text and then with numbers. It takes their
  // fields from these requests, so it needs a pair of each kind, in this order.
  by_text = `{"any_of":["Loire"],"none_of":["Jura"]}`
  by_number = `{"any_of":[12],"none_of":[13],"min":11,"max":14}`
  for filters in [
    `"region":` + by_text + `,"producer":` + by_text,
    `"vintage":` + by_number + `,"alcohol":` + by_number,
  ] {
    lay_out(owner, Layout {
      ..for_restaurants,
      name: "spare",
      describe: ["colour", "size"],
      filters: "\{{filters}}",
    })
  }

  expect owner.delete("/templates/spare").status() == 204

  passwords =
    json.object().put("old_password", "{name}2 password").put("new_password", "another password")
  expect hire(owner, "{name}2").post("/password", passwords.finish()).status() == 200

  access_test.Customer {
    people: [owner, clerk],
    refused: [
      (clerk, "PUT DELETE /fields/*"),
      (clerk, "PUT DELETE /templates/*"),
      (clerk, "/staff/*"),
    ],
  }
}

test "strangers see nothing, and staff can't use the owner's routes" {
  set_time_limit(5m)
  access_test.run(with_server, set_up_team, [:shared("/*")])
}

test "no sequence of requests breaks a rule or panics" (seed: request_search.Seed) {
  set_time_limit(5m)
  request_search.run(with_server, seed, set_up_team)
}
