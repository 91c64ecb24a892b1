// Getting a list, or its refusal.
import json
import server/scenarios { anonymous }
import /src/main { with_server }
import ./helpers/cellars { add_bottle, add_chablis, add_wine, open_cellar, sell }
import ./helpers/layouts { Layout, expect_too_short, for_restaurants, for_shops, lay_out }
import ./helpers/people { hire }

with scenarios

test "a list follows the prices and stock that staff keep" {
  with_server(() => {
    owner = open_cellar()
    ann = hire(owner, "ann")
    id = add_chablis(ann, 1)
    expect ann.get("/lists/chr").status() == 404
    lay_out(owner, Layout { ..for_restaurants, group_by: ["region"] })
    lay_out(owner, Layout { name: "shops", title: "Cavistes", customer: :shop })

    expect anonymous().get("/lists/chr").status() == 401
    expect ann.get("/lists/chr").text_at("pages.0.lines.4.bottle_id") == id
    expect ann.get("/lists/chr").json_at("pages.0.lines.4.bottle_ids") == json.encode([id])
    expect ann.get("/lists/chr").json_at("pages.0.lines.3") == `{"kind":"wine","text":"  Chablis"}`
    expect ann.get("/lists/chr/text").body.contains(". 18,00 €\n")
    expect ann.get("/lists/shops").int_at("pages.size") == 0
    expect ann.get("/lists/shops").text_at("unpriced.0") == id

    expect ann.patch("/bottles/{id}", `{"prices":{"shop":21.5}}`).status() == 200
    expect ann.get("/lists/shops/text").body.contains(". 21,50 €\n")
    sell(ann, id, 1)
    expect ann.get("/lists/chr").int_at("pages.size") == 0
  })
}

test "a region is filtered and grouped as one, whichever keyboard or document it came from" {
  with_server(() => {
    owner = open_cellar()
    for at, region in ["Côte d'Or", "Côte d’Or", "Côte d'Or\u{200b}"] {
      wine = add_wine(owner, "Clos {at}", json.object().put("region", region).finish())
      _ = add_bottle(owner, wine, stock: 1, restaurant: 18)
    }

    only = Layout {
      ..for_restaurants,
      name: "only",
      group_by: ["region"],
      filters: `{"region":{"any_of":["Côte d'Or"]}}`,
    }

    lay_out(owner, only)
    lines = owner.get("/lists/only/text").body.lines().map(line => "{line}")
    expect lines.count(line => line.ends_with("€")) == 3
    expect lines.filter(line => line.starts_with("Côte")) == ["Côte d'Or"]

    lay_out(owner, Layout {
      ..only,
      name: "others",
      filters: `{"region":{"none_of":["Côte d'Or"]}}`,
    })

    expect owner.get("/lists/others").int_at("pages.size") == 0
  })
}

test "a producer and a wine that print alike have one entry in the index" {
  prefix = each("Château\u{a0}d'", "Cha\u{302}teau d'", "Château d’")
  with_server(() => {
    owner = open_cellar()
    expect owner.put("/fields/producer", json.object().put("prefix", prefix).finish()).status()
      == 200
    wines = [add_wine(owner, "Château d’Yquem"), add_wine(owner, "Ygrec", `{"producer":"Yquem"}`)]
    for wine in wines { _ = add_bottle(owner, wine, stock: 1, restaurant: 18) }

    lay_out(owner, Layout {
      ..for_restaurants,
      group_by: ["size"],
      index_by: ["name", "producer"],
      lines: 6,
    })

    expect owner.get("/lists/chr").json_at("index")
      == `[{"term":"Château d'Yquem","pages":[1,2]},{"term":"Ygrec","pages":[2]}]`
  })
}

test "a list is refused if a bottle and its headings fit no page, and says what would do" {
  with_server(() => {
    owner = open_cellar()
    id = add_chablis(owner, 1)
    layout = Layout { ..for_restaurants, group_by: ["region", "colour", "producer"], lines: 6 }
    lay_out(owner, layout)
    expect_too_short(owner, "chr", id, 7)

    lay_out(owner, Layout { ..layout, lines: 7 })
    expect owner.get("/lists/chr").int_at("pages.0.lines.size") == 7
  })
}

test "a page has to have room for a bottle's repeated headings" {
  with_server(() => {
    owner = open_cellar()
    expect owner.put("/fields/appellation", `{}`).status() == 200
    details = `{"region":"Bourgogne","appellation":"Nuits"}`
    wine = add_wine(owner, "Les Saint-Georges Vieilles Vignes", details)
    layout = Layout { ..for_shops, group_by: ["region", "appellation"], lines: 6 }
    lay_out(owner, layout)
    _ = add_bottle(owner, wine, 2019, stock: 6, shop: 80)
    expect owner.get("/lists/shops").status() == 200

    second = add_bottle(owner, wine, 2020, stock: 6, shop: 95)
    expect_too_short(owner, "shops", second, 7)
    _ = add_bottle(owner, wine, 2021, stock: 6, shop: 99)
    expect_too_short(owner, "shops", second, 7)

    lay_out(owner, Layout { ..layout, lines: 7 })
    expect owner.get("/lists/shops").json_at("index.0.pages") == "[1,2]"
    expect owner.get("/lists/shops/text").body.split('\u{c}').get(1) == """
      Tarif                               p. 2
      ----------------------------------------
      Bourgogne (suite)
        Nuits (suite)
          Les Saint-Georges Vieilles Vignes
              (suite)
            2021, 75 cl .............. 99,00 €

      """
  })
}
