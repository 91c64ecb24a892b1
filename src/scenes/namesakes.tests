// Wines of one name: their order in a list, and the warnings of those that look alike.
import json
import server/scenarios { TestClient }
import /src/main { with_server }
import ./helpers/cellars { add_bottle, add_wine, open_cellar, sell }
import ./helpers/layouts { Layout, first_page, for_shops, lay_out }

with scenarios

const by_region = Layout { ..for_shops, group_by: ["region"] }

data Added { wine: Text, bottle: Text }

// Raveneau's, one with no producer, and Billaud's.
fn add_three_chablis(client: TestClient) -> (Added, Added, Added) {
  added = [(`"Raveneau"`, 85), ("null", 15), (`"Billaud"`, 18)].map(((producer, euros)) => {
    wine = add_wine(client, "Chablis", `{"region":"Bourgogne","producer":` + producer + "}")
    Added { wine, bottle: add_bottle(client, wine, 2021, stock: 6, shop: F64(euros)) }
  })

  (added[0], added[1], added[2])
}

fn chablis_headings(client: TestClient) -> List<Text> {
  page = first_page(client, "shops")
  page.lines().filter(line => line.contains("Chablis")).map(line => "{line.trim()}")
}

fn expect_warnings(client: TestClient, look_alike: List<List<Text>>, wines: Int, unpriced: Int) {
  expect client.get("/lists/shops").json_at("look_alike") == json.encode(look_alike)
  text = client.get("/lists/shops/text")
  expect text.header("look-alike-wines") == "{wines}"
  expect text.header("unpriced-bottles") == "{unpriced}"
}

test "wines of one name go by what's described" {
  with_server(() => {
    owner = open_cellar()
    _ = add_three_chablis(owner)
    lay_out(owner, Layout { ..by_region, describe: ["producer"] })
    expect chablis_headings(owner) == ["Chablis — Billaud", "Chablis — Raveneau", "Chablis"]

    expect owner.put("/fields/producer", `{"order":["Raveneau"]}`).status() == 200
    expect chablis_headings(owner) == ["Chablis — Raveneau", "Chablis — Billaud", "Chablis"]
  })
}

test "staff are warned of wines that print alike, and customers are told nothing more" {
  with_server(() => {
    owner = open_cellar()
    lay_out(owner, by_region)
    expect_warnings(owner, [], wines: 0, unpriced: 0)

    (r, n, b) = add_three_chablis(owner)
    expect_warnings(owner, [[r.wine, n.wine, b.wine]], wines: 3, unpriced: 0)
    expect owner.get("/lists/shops/text").body == """
      Tarif                               p. 1
      ----------------------------------------
      Bourgogne
        Chablis
          2021, 75 cl ................ 85,00 €
        Chablis
          2021, 75 cl ................ 15,00 €
        Chablis
          2021, 75 cl ................ 18,00 €
      \u{c}Tarif                               p. 2
      ----------------------------------------
      Index
        Chablis : 1

      """

    lay_out(owner, Layout { ..for_shops, group_by: ["producer"] })
    expect_warnings(owner, [], wines: 0, unpriced: 0)
    lay_out(owner, Layout { ..by_region, describe: ["producer"] })
    expect_warnings(owner, [], wines: 0, unpriced: 0)

    lay_out(owner, by_region)
    expect owner.patch("/bottles/{n.bottle}", `{"prices":{"shop":null}}`).status() == 200
    expect_warnings(owner, [[r.wine, b.wine]], wines: 2, unpriced: 1)
    sell(owner, r.bottle, 6)
    expect_warnings(owner, [], wines: 0, unpriced: 1)
  })
}

test "wines that look alike in two groups are reported for each, and counted once" {
  with_server(() => {
    owner = open_cellar()
    (r, n, b) = add_three_chablis(owner)
    for wine in [r.wine, b.wine] { _ = add_bottle(owner, wine, 2020, stock: 6, shop: 30) }
    lay_out(owner, Layout { ..for_shops, group_by: ["vintage", "region"] })
    expect_warnings(owner, [[r.wine, b.wine], [r.wine, n.wine, b.wine]], wines: 3, unpriced: 0)
  })
}

test "headings look alike by their whole text, however it was put together and typed" {
  prefix = each("Château d'", "Château\u{a0}d’", " Cha\u{302}teau  d'")
  with_server(() => {
    owner = open_cellar()
    expect owner.put("/fields/producer", json.object().put("prefix", prefix).finish()).status()
      == 200

    // The second is listed between the other two.
    ids = [
      add_wine(owner, "Y", `{"producer":"Yquem"}`),
      add_wine(owner, "Y"),
      add_wine(owner, "Y — Château d'Yquem"),
    ]
    for id in ids { _ = add_bottle(owner, id, 2021, stock: 6, shop: 150) }
    lay_out(owner, Layout { ..for_shops, group_by: [], describe: ["producer"] })
    expect_warnings(owner, [[ids[0], ids[2]]], wines: 2, unpriced: 0)
  })
}
