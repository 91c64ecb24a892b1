// That a sent sheet is saved whole and once, and only if that was asked for.
import tasks
import server/scenarios { power_loss, start }
import /src/main { with_server }
import ./helpers/cellars {
  Huet, Loire, deliver, move_stock, open_huet, open_loire, shop_price, stock_of,
}
import ./helpers/grids { fetch_grid, repriced, send_grid, send_sheet, summary }
import ./helpers/layouts { for_shops, lay_out }
import ./helpers/people { with_key }

with scenarios

test "of two sheets at once, one is saved, while a sale stands and a list shows all or none of it" {
  with_server(() => {
    Huet { owner, ann, a, b, .. } = open_huet()
    deliver(ann, b, 1)
    lay_out(owner, for_shops)
    sheets = [repriced(ann, 70).text(), repriced(ann, 71).text()]
    replies = simulate(only: [], () => tasks.map_index(4, i => match i {
      0 | 1 => send_sheet(ann, sheets[i])
      2 => move_stock(with_key(owner, "sale"), a, -1)
      else => owner.get("/lists/shops/text")
    }))

    winner = if replies[0].status() == 200 { 0 } else { 1 }
    expect summary(replies[winner]) == ["bottles_changed 2"]
    expect summary(replies[1 - winner]) == ["2 stale", "3 stale"]
    expect fetch_grid(ann).column("price.shop") == ["7{winner},00", "7{winner},00"]
    expect stock_of(ann, a) == 23
    expect replies[3].body.contains("26,50") == replies[3].body.contains("250,00")
  })
}

test "whatever fails, a sheet is saved whole or not at all, and a retry saves it once" {
  with_server(() => {
    ann = open_huet().ann
    before = fetch_grid(ann)
    var grid = repriced(ann, 70)
    grid.add(";;Chinon;2021;Magnum;;;60;;;;;")
    keyed = with_key(ann, "rise")
    reply = simulate(() => send_sheet(keyed, grid.text()))

    after = fetch_grid(ann)
    is_whole = after.column("price.shop") == ["70,00", "70,00", "60,00"]
    is_untouched = after == before and ann.get("/wines").int_at("wines.size") == 1
    expect is_whole or (is_untouched and reply.end is not :status(200))

    expect send_grid(keyed, grid) == ["wines_added 1", "bottles_added 1", "bottles_changed 2"]
    power_loss()
    start([])
    expect fetch_grid(ann).column("price.shop") == ["70,00", "70,00", "60,00"]
  })
}

// A parameter with no name, as in ?=true, has no `field` to report.
fn expect_bad_parameter(reply: scenarios.Reply, name: Str) {
  expect reply.status() == 400 and reply.text_at("error") == "bad_request"
  expect if name == "" { not reply.body.contains("field") } else { reply.text_at("field") == name }
}

test "a misspelled preview is refused, saves nothing and leaves the key" {
  with_server(() => {
    Loire { owner, a, .. } = open_loire()
    var grid = fetch_grid(owner)
    grid.set(2, "price.shop", "22")
    keyed = with_key(owner, "trial")
    for (query, name) in [
      ("?preveiw=true", "preveiw"),
      ("?Preview=true", "Preview"),
      ("?preview=false&dry_run=true", "dry_run"),
    ] {
      expect_bad_parameter(send_sheet(keyed, grid.text(), query), name)
      expect shop_price(owner, a) == "20.00"
    }

    expect summary(send_sheet(keyed, grid.text(), "?preview=true")) == ["bottles_changed 1"]
    expect shop_price(owner, a) == "20.00"
    expect send_grid(keyed, grid) == ["bottles_changed 1"] and shop_price(owner, a) == "22.00"
  })
}

test "a preview has to be given once, as true or false, and false saves the sheet" {
  with_server(() => {
    Loire { owner, a, .. } = open_loire()
    var grid = fetch_grid(owner)
    grid.set(2, "price.shop", "22")
    for query in ["?preview", "?preview=true&preview=false"] {
      reply = send_sheet(owner, grid.text(), query)
      expect reply.status() == 400 and reply.text_at("field") == "preview"
      expect shop_price(owner, a) == "20.00"
    }

    expect summary(send_sheet(owner, grid.text(), "?preview=false")) == ["bottles_changed 1"]
    expect shop_price(owner, a) == "22.00"
  })
}

type Parameter = Text where it.size <= 40 and it != "preview"

test "a sheet is never saved with a parameter that the route doesn't know" (names: [Parameter; 8]) {
  with_server(() => {
    owner = open_loire().owner
    before = fetch_grid(owner)
    near_misses: List<Text> = ["", "?preview", "preview ", "preview[]", "x;preview", "PREVIEW"]
    for name in near_misses + names.map(name => "{name}") {
      for form in [
        "?*=true", "?*=", "?preview=true&*=1", "?*=1&preview=false", "?preview=no!&*=1",
      ] {
        query = form.replace("*", name.percent_encode())
        expect_bad_parameter(send_sheet(owner, "name;size\nChinon;75 cl", query), name)
      }
    }

    expect fetch_grid(owner) == before
  })
}
