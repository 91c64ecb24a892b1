import json
import /src/label { Label }
import ./samples { layout_with }

fn offered_ids(items: [Item], more: Str) -> List<Text> {
  offers(items, layout_with(more)).map(offer => offer.item.bottle_id)
}

test "each customer gets their own price, and never another's" {
  bottle = Item { ..samples.item("a", "w", ""), prices: Prices { restaurant: 10, private: 30 } }
  layout = layout_with(`"min_stock":1`)
  expect offers([bottle], layout)[0].price == 10
  expect offers([bottle], Template { ..layout, customer: :private })[0].price == 30
  expect unpriced([bottle], layout).is_empty()

  for_shops = Template { ..layout, customer: :shop }
  expect offers([bottle], for_shops).is_empty()
  expect unpriced([bottle, Item { ..bottle, bottle_id: "b", stock: 0 }], for_shops) == ["a"]
}

test "a bottle needs the template's least stock" {
  items = [0, 5, 6].map(stock => Item { ..samples.item("{stock}", "w", ""), stock })
  expect offered_ids(items, `"filters":{}`) == ["5", "6"]
  expect offered_ids(items, `"min_stock":6`) == ["6"]
  expect offered_ids(items, `"min_stock":0`) == ["0", "5", "6"]
}

test "a bottle has to pass every filter" {
  items = [
    samples.item("a", "w", `"vintage":2018,"region":"Loire"`),
    samples.item("b", "w", `"vintage":2020,"region":"Jura"`),
    samples.item("c", "w", `"vintage":"NM"`),
  ]

  for (filters, expected) in [
    (`{"vintage":{"min":2020}}`, "b"),
    (`{"vintage":{"max":2018}}`, "a"),
    (`{"vintage":{"any_of":[2018,"NM"]}}`, "ac"),
    (`{"region":{"none_of":["Jura"]}}`, "ac"),
    (`{"region":{"any_of":[]}}`, ""),
    (`{"region":{"any_of":["Loire","Jura"]},"vintage":{"min":2019}}`, "b"),
  ] {
    expect offered_ids(items, `"filters":` + filters).join("") == expected
  }
}

test "a bottle's own detail takes the place of its wine's" {
  wine = Wine {
    name: Label("Morgon"),
    details: json.decode<Details>(`{"alcohol":13,"colour":"Rouge"}`),
  }

  details = json.decode<Details>(`{"alcohol":14.5}`)
  bottle = Bottle {
    wine_id: "w",
    vintage: none,
    size: Label("Magnum"),
    details,
    stock: 1,
    prices: Prices {},
  }

  expect json.encode(Item("a", bottle, wine).values)
    == `{"alcohol":14.500,"colour":"Rouge","name":"Morgon","size":"Magnum","vintage":"NM"}`
}
