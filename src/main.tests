// These tests run the real server on a simulated network, disk and clock.
import json
import tasks
import server/access_test
import server/request_search
import server/scenarios { TestClient, anonymous, as_user, kill, power_loss, start }
import ./scenes/helpers/cellars {
  Loire, open_loire, Huet, open_huet, add_bottle, add_chablis, add_wine, chablis_details, create,
  deliver, move_stock, open_cellar, sell, set_stock, shop_price, stock_of,
}
import ./scenes/helpers/grids { Grid, fetch_grid, repriced, send_grid, send_sheet, summary }
import ./scenes/helpers/layouts {
  Layout, expect_too_short, first_page, for_restaurants, for_shops, lay_out,
}
import ./scenes/helpers/people { hire, log_in, with_key }

with scenarios

// Runs a scene on a new server, whose owner is odile.
pub fn with_server(scene: fn()) {
  scenarios.run(main, settings: ["OWNER_NAME=odile", "OWNER_PASSWORD=odile password"], scene)
}

// Runs a scene on a server that has yet to be started. It starts as the earlier releases did, until
// a start sets RELEASE to "this".
pub fn with_earlier_release(scene: fn()) {
  scenarios.run(either_release, autostart: false, settings: ["RELEASE=earlier"], scene)
}

fn either_release() -> u8 {
  if Env.get("RELEASE") != "earlier" { return main() }
  earlier_release() catch _ { return 1 }
  0
}

// Starts as the earlier releases did, which added an owner for each name and removed none.
fn earlier_release() {
  with saved_state.Store = database.open() {
    members.add_admin_from_env("OWNER_NAME", "OWNER_PASSWORD", database, role: 1)
    http_config = http.Config { staff_role: 1 }
    http.serve(
      "127.0.0.1",
      8090,
      http_config,
      sign_in,
      http.coded_errors,
      add_routes,
      store: database.upkeep(),
    )
  }
}

test "of two sheets at once, one is saved, while a sale stands and a list shows all or none of it" {
  with_server(() => {
    Huet { owner, ann, a, b, .. } = open_huet()
    deliver(ann, b, 1)
    lay_out(owner, for_shops)
    sheets = [repriced(ann, 70).text(), repriced(ann, 71).text()]
    replies = simulate(only: [], () => tasks.map_index(4, i => match i {
      0 | 1 => send_sheet(ann, sheets[i])
      2 => move_stock(with_key(owner, "sale"), a, -1)
      else => owner.get("/lists/shops/text")
    }))

    winner = if replies[0].status() == 200 { 0 } else { 1 }
    expect summary(replies[winner]) == ["bottles_changed 2"]
    expect summary(replies[1 - winner]) == ["2 stale", "3 stale"]
    expect fetch_grid(ann).column("price.shop") == ["7{winner},00", "7{winner},00"]
    expect stock_of(ann, a) == 23
    expect replies[3].body.contains("26,50") == replies[3].body.contains("250,00")
  })
}

test "whatever fails, a sheet is saved whole or not at all, and a retry saves it once" {
  with_server(() => {
    ann = open_huet().ann
    before = fetch_grid(ann)
    var grid = repriced(ann, 70)
    grid.add(";;Chinon;2021;Magnum;;;60;;;;;")
    keyed = ann.with_header("idempotency-key", "rise")
    reply = simulate(() => send_sheet(keyed, grid.text()))

    after = fetch_grid(ann)
    is_whole = after.column("price.shop") == ["70,00", "70,00", "60,00"]
    is_untouched = after == before and ann.get("/wines").int_at("wines.size") == 1
    expect is_whole or (is_untouched and reply.end is not :status(200))

    expect send_grid(keyed, grid) == ["wines_added 1", "bottles_added 1", "bottles_changed 2"]
    power_loss()
    start([])
    expect fetch_grid(ann).column("price.shop") == ["70,00", "70,00", "60,00"]
  })
}

test "a misspelled preview is refused, saves nothing and leaves the key" {
  with_server(() => {
    Loire { owner, a, .. } = open_loire()
    var grid = fetch_grid(owner)
    grid.set(2, "price.shop", "22")
    keyed = owner.with_header("idempotency-key", "trial")
    for (query, name) in [
      ("?preveiw=true", "preveiw"),
      ("?Preview=true", "Preview"),
      ("?preview=false&dry_run=true", "dry_run"),
    ] {
      expect_bad_parameter(send_sheet(keyed, grid.text(), query), name)
      expect shop_price(owner, a) == "20.00"
    }

    expect summary(send_sheet(keyed, grid.text(), "?preview=true")) == ["bottles_changed 1"]
    expect shop_price(owner, a) == "20.00"
    expect send_grid(keyed, grid) == ["bottles_changed 1"] and shop_price(owner, a) == "22.00"
  })
}

// A parameter with no name, as in ?=true, has no `field` to report.
fn expect_bad_parameter(reply: scenarios.Reply, name: Str) {
  expect reply.status() == 400 and reply.text_at("error") == "bad_request"
  expect if name == "" { not reply.body.contains("field") } else { reply.text_at("field") == name }
}

type Parameter = Text where it.size <= 40 and it != "preview"

test "a sheet is never saved with a parameter that the route doesn't know" (names: [Parameter; 8]) {
  with_server(() => {
    owner = open_loire().owner
    before = fetch_grid(owner)
    near_misses: List<Text> = ["", "?preview", "preview ", "preview[]", "x;preview", "PREVIEW"]
    for name in near_misses + names.map(name => "{name}") {
      for form in [
        "?*=true", "?*=", "?preview=true&*=1", "?*=1&preview=false", "?preview=no!&*=1",
      ] {
        query = form.replace("*", name.percent_encode())
        expect_bad_parameter(send_sheet(owner, "name;size\nChinon;75 cl", query), name)
      }
    }

    expect fetch_grid(owner) == before
  })
}

// The next two tests find each route by themselves, including any that's added later.
fn set_up_team(name: Str) -> access_test.Customer {
  owner = open_cellar()
  clerk = hire(owner, name)
  wine = add_wine(clerk, "Chablis", chablis_details.replace("Droin", name))
  bottle =
    create(clerk, "/wines/{wine}/bottles", `{"size":"75 cl","stock":2,"prices":{"restaurant":18}}`)
  expect clerk.post("/bottles/{bottle}/stock", `{"change":-1}`).status() == 200
  lay_out(owner, Layout { ..for_restaurants, group_by: ["region"], describe: ["producer"] })
  expect send_sheet(clerk, "name;size;stock\nSheet of {name};75 cl;3\n").status() == 200
  for path in ["/sheet", "/templates/chr", "/lists/chr", "/lists/chr/text"] {
    expect clerk.get(path).status() == 200
  }

  // The access test makes up filters in pairs, with text and then with numbers. It takes their
  // fields from these requests, so it needs a pair of each kind, in this order.
  by_text = `{"any_of":["Loire"],"none_of":["Jura"]}`
  by_number = `{"any_of":[12],"none_of":[13],"min":11,"max":14}`
  for filters in [
    `"region":` + by_text + `,"producer":` + by_text,
    `"vintage":` + by_number + `,"alcohol":` + by_number,
  ] {
    lay_out(owner, Layout {
      ..for_restaurants,
      name: "spare",
      describe: ["colour", "size"],
      filters: "\{{filters}}",
    })
  }

  expect owner.delete("/templates/spare").status() == 204

  passwords =
    json.object().put("old_password", "{name}2 password").put("new_password", "another password")
  expect hire(owner, "{name}2").post("/password", passwords.finish()).status() == 200

  access_test.Customer {
    people: [owner, clerk],
    refused: [
      (clerk, "PUT DELETE /fields/*"),
      (clerk, "PUT DELETE /templates/*"),
      (clerk, "/staff/*"),
    ],
  }
}

test "strangers see nothing, and staff can't use the owner's routes" {
  set_time_limit(5m)
  access_test.run(with_server, set_up_team, [:shared("/*")])
}

test "no sequence of requests breaks a rule or panics" (seed: request_search.Seed) {
  set_time_limit(5m)
  request_search.run(with_server, seed, set_up_team)
}
