// Vintages that share a line.
import json
import server/scenarios { TestClient, kill, start }
import /src/list/paging { SentLine }
import /src/main { with_server }
import ./helpers/cellars { add_bottle, add_wine, open_cellar, sell }
import ./helpers/layouts { Layout, expect_too_short, first_page, for_shops, lay_out, try_lay_out }

with scenarios

const joined = Layout { ..for_shops, join_vintages: true }

// Adds the bottles A to E, last first, and returns their ids.
fn add_vouvray(client: TestClient) -> (Text, Text, Text, Text, Text) {
  wine = add_wine(client, "Vouvray")
  e = add_bottle(client, wine, stock: 48, shop: 26.5)
  d = add_bottle(client, wine, 2021, stock: 24, shop: 26.5, private: 42)
  c = add_bottle(client, wine, 2020, "Magnum", stock: 3, shop: 58, private: 85)
  b = add_bottle(client, wine, 2020, stock: 12, shop: 28, private: 39)
  a = add_bottle(client, wine, 2019, stock: 6, shop: 26.5, private: 39)
  (a, b, c, d, e)
}

// Each line that has a price, without its dots, and its `bottle_ids`.
fn priced_lines(client: TestClient) -> List<(Text, List<Text>)> {
  list = json.parse(client.get("/lists/shops").body)
  var lines = List<SentLine>()
  for page in list.at("pages").items() { lines.append(page.at("lines").decode<List<SentLine>>()) }
  expect lines.all(line => line.bottle_id == line.bottle_ids.first())
  lines
    .filter(line => line.text.ends_with("€"))
    .map(line => (line.text.replace(".", "").trim().replace("  ", " at "), line.bottle_ids))
}

test "vintages of one size share a line if they have one price for the list's customer" {
  with_server(() => {
    owner = open_cellar()
    (a, b, c, d, e) = add_vouvray(owner)
    lay_out(owner, joined)
    expect owner.get("/templates/shops").json_at("join_vintages") == "true"
    expect priced_lines(owner).map(line => line.1) == [[a, d, e], [b], [c]]
    expect first_page(owner, "shops") == """
      Tarif                               p. 1
      ----------------------------------------
      Vouvray
        2019, 2021, NM, 75 cl ........ 26,50 €
        2020, 75 cl .................. 28,00 €
        2020, Magnum ................. 58,00 €

      """

    lay_out(owner, Layout { ..joined, customer: :private })
    expect owner.get("/lists/shops").json_at("unpriced") == json.encode([e])
    expect priced_lines(owner) == [
      ("2019, 2020, 75 cl at 39,00 €", [a, b]),
      ("2020, Magnum at 85,00 €", [c]),
      ("2021, 75 cl at 42,00 €", [d]),
    ]
  })
}

test "vintages are only joined if the template says true" {
  with_server(() => {
    owner = open_cellar()
    (a, b, c, d, e) = add_vouvray(owner)
    reply = try_lay_out(owner, Layout { ..joined, join_vintages: none })
    expect reply.json_at("join_vintages") == "false"
    expect priced_lines(owner).map(line => line.1) == [[a], [b], [c], [d], [e]]

    for value in [`"yes"`, `"true"`, "1", "null"] {
      refusal = owner.put("/templates/shops", joined.body().replace("true", value))
      expect refusal.status() == 400 and refusal.text_at("field") == "join_vintages"
    }
  })
}

test "a shared line follows sales and prices after a restart, and never takes in another size" {
  with_server(() => {
    owner = open_cellar()
    (a, b, c, d, e) = add_vouvray(owner)
    lay_out(owner, joined)
    sell(owner, a, 6)
    expect owner.patch("/bottles/{c}", `{"prices":{"shop":26.5}}`).status() == 200
    kill()
    start([])
    expect priced_lines(owner) == [
      ("2020, 75 cl at 28,00 €", [b]),
      ("2020, Magnum at 26,50 €", [c]),
      ("2021, NM, 75 cl at 26,50 €", [d, e]),
    ]
  })
}

test "a size that's lifted into the heading leaves just the vintages on a shared line" {
  with_server(() => {
    owner = open_cellar()
    (a, b, _, d, e) = add_vouvray(owner)
    lay_out(owner, Layout { ..joined, describe: ["size"], min_stock: 6 })
    expect first_page(owner, "shops").lines()[2] == "Vouvray — 75 cl"
    expect priced_lines(owner)
      == [("2019, 2021, NM at 26,50 €", [a, d, e]), ("2020 at 28,00 €", [b])]
  })
}

test "a long shared line wraps on one page, or else the refusal names its oldest bottle" {
  with_server(() => {
    owner = open_cellar()
    _ = add_vouvray(owner)
    madiran = add_wine(owner, "Madiran")
    ids = List
      .filled_by(13, age => add_bottle(owner, madiran, 2013 - age, stock: 6, shop: 20))
      .reversed()
    lay_out(owner, Layout { ..joined, lines: 6 })
    expect_too_short(owner, "shops", ids[0], 7)

    lay_out(owner, Layout { ..joined, lines: 7 })
    expect priced_lines(owner)[0].1 == ids
    expect owner.get("/lists/shops").text_at("pages.1.lines.2.text") == "Vouvray"
    expect first_page(owner, "shops") == """
      Tarif                               p. 1
      ----------------------------------------
      Madiran
        2001, 2002, 2003, 2004,
            2005, 2006, 2007, 2008,
            2009, 2010, 2011, 2012,
            2013, 75 cl .............. 20,00 €

      """
  })
}

test "a vintage keeps its own line if the list prints a detail in which it differs" {
  with_server(() => {
    owner = open_cellar()
    (a, b, c, d, e) = add_vouvray(owner)
    expect owner.patch("/bottles/{d}", `{"details":{"colour":"Blanc"}}`).status() == 200
    lay_out(owner, Layout { ..joined, describe: ["vintage"], index_by: ["colour"] })
    expect priced_lines(owner)[0] == ("2019, 2021, NM, 75 cl at 26,50 €", [a, d, e])
    expect owner.get("/lists/shops").json_at("index") == `[{"term":"Blanc","pages":[1]}]`

    lay_out(owner, Layout { ..joined, describe: ["colour"] })
    expect priced_lines(owner)[0] == ("2019, NM, 75 cl at 26,50 €", [a, e])
    expect priced_lines(owner)[3] == ("2021, 75 cl, Blanc at 26,50 €", [d])

    lay_out(owner, Layout { ..joined, group_by: ["colour"] })
    expect priced_lines(owner).map(line => line.1) == [[d], [a, e], [b], [c]]

    lay_out(owner, Layout { ..joined, group_by: ["vintage"] })
    expect priced_lines(owner).map(line => line.1) == [[a], [b], [c], [d], [e]]
  })
}
