// Rows of a sent sheet that change a bottle or its wine.
import server/scenarios { kill, start }
import /src/main { with_server }
import ./helpers/cellars { Huet, add_bottle, add_wine, open_huet, sell, shop_price, stock_of }
import ./helpers/grids { Grid, fetch_grid, send_grid, send_sheet, summary }

with scenarios

test "a sheet's new price is previewed, and saved once, after a sale and a restart" {
  with_server(() => {
    Huet { ann, a, .. } = open_huet()
    var grid = fetch_grid(ann)
    sell(ann, a, 6)
    kill()
    start([])

    grid.set(2, "price.shop", "28")
    expect summary(send_sheet(ann, grid.text(), "?preview=true")) == ["bottles_changed 1"]
    expect shop_price(ann, a) == "26.50"
    expect send_grid(ann, grid) == ["bottles_changed 1"]
    expect shop_price(ann, a) == "28.00" and stock_of(ann, a) == 18
    expect send_grid(ann, grid) == ["2 stale"]
  })
}

test "a sheet's columns come in any order, and those that are left out keep their values" {
  with_server(() => {
    Huet { ann, a, b, .. } = open_huet()
    var grid = fetch_grid(ann).only(["price.shop", "vintage", "stamp", "id"])
    grid.set(2, "vintage", "2020")
    grid.set(3, "vintage", "2019")
    grid.set(3, "price.shop", "")
    expect send_grid(ann, grid) == ["bottles_changed 2"]

    (first, second) = (ann.get("/bottles/{a}"), ann.get("/bottles/{b}"))
    expect first.int_at("vintage") == 2020
      and shop_price(ann, a) == "26.50"
      and stock_of(ann, a) == 24
    expect second.int_at("vintage") == 2019 and second.json_at("prices") == `{}`
    expect second.json_at("details") == `{"alcohol":13.000}`
  })
}

test "a sheet's row has to name one bottle, with its own stamp, and keep it whole" {
  with_server(() => {
    ann = open_huet().ann
    fetched = fetch_grid(ann)
    for (heading, text, expected) in [
      ("id", "nothing", "3 not_found id"),
      ("id", fetched.get(2, "id")[..], "3 duplicate id"),
      ("stamp", "", "3 stale"),
      ("stamp", fetched.get(2, "stamp")[..], "3 stale"),
      ("stamp", fetched.get(3, "stamp").replace("s0x", "s1x")[..], "3 stale"),
      ("stamp", fetched.get(3, "stamp").replace("x0x", "x1x")[..], "3 stale"),
      ("name", "", "3 bad_value name"),
      ("size", "", "3 bad_value size"),
      ("stock", "", "3 bad_value stock"),
      ("name", "Montlouis", "3 disagrees name"),
      ("wine.alcohol", "", "3 disagrees wine.alcohol"),
      ("vintage", "2019", "3 duplicate"),
    ] {
      var grid = copy fetched
      grid.set(3, heading, text)
      expect send_grid(ann, grid) == [expected]
    }

    expect send_grid(ann, fetched.only(["id", "stock"])) == ["2 stale", "3 stale"]
    expect fetch_grid(ann) == fetched
  })
}

test "a sheet's row is stale while any value but its stock differs from that fetched" {
  with_server(() => {
    Huet { ann, wine, b, .. } = open_huet()
    grid = fetch_grid(ann).only(["id", "stamp"])
    (of_wine, of_bottle) = ("/wines/{wine}", "/bottles/{b}")
    for (path, change, undo) in [
      (of_wine, `{"name":"Montlouis"}`, `{"name":"Vouvray"}`),
      (of_wine, `{"details":{"producer":null}}`, `{"details":{"producer":"Huet"}}`),
      (of_bottle, `{"vintage":null}`, `{"vintage":2020}`),
      (of_bottle, `{"size":"Demie"}`, `{"size":"75 cl"}`),
      (of_bottle, `{"details":{"alcohol":14}}`, `{"details":{"alcohol":13}}`),
      (of_bottle, `{"prices":{"private":9}}`, `{"prices":{"private":null}}`),
    ] {
      expect ann.patch(path, change).status() == 200
      expect send_grid(ann, grid)
        == if path == of_wine { ["2 stale", "3 stale"] } else { ["3 stale"] }
      expect ann.patch(path, undo).status() == 200
      expect send_grid(ann, grid).is_empty()
    }
  })
}

test "a sheet's wines may swap names, but not end up the same" {
  with_server(() => {
    ann = open_huet().ann
    other = add_wine(ann, "Anjou", `{"alcohol":12.5,"producer":"Huet"}`)
    _ = add_bottle(ann, other)
    var grid = fetch_grid(ann)
    for row in [2, 3] { grid.set(row, "name", "Anjou") }
    expect send_grid(ann, grid) == ["4 duplicate"]
    expect send_grid(ann, Grid { rows: copy grid.rows[..3] }) == ["2 duplicate", "3 duplicate"]

    grid.set(4, "name", "Vouvray")
    expect send_grid(ann, grid) == ["wines_changed 2"]
    expect fetch_grid(ann).column("name") == ["Anjou", "Anjou", "Vouvray"]
  })
}

test "a sheet's rows have to agree on a wine, and a new bottle joins it as it's changed" {
  is_added_first = each(false, true)
  with_server(() => {
    Huet { ann, wine, .. } = open_huet()
    var grid = fetch_grid(ann)
    grid.set(2, "wine.producer", "Foreau")
    expect send_grid(ann, grid) == ["3 disagrees wine.producer"]

    grid.set(3, "wine.producer", "Foreau")
    grid.add(";;Vouvray;2021;Magnum;;;60;;12.5;Foreau;;")
    if is_added_first { grid.rows.swap(1, 3) }
    expect send_grid(ann, grid) == ["wines_changed 1", "bottles_added 1"]
    expect ann.get("/wines").int_at("wines.size") == 1
    bottles = ann.get("/wines/{wine}/bottles")
    expect bottles.int_at("bottles.size") == 3 and bottles.int_at("bottles.2.stock") == 0
  })
}
