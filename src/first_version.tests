fn saved(text: Str) -> Label { Label.read_saved(text) else panic("any saved text is read") }

const typed = Label("Côte d'Or")

test "what an earlier release saved matches what's typed today, and nothing else changes" {
  was = saved(each("Côte d'Or", "Côte d’Or", "\u{feff}Côte d'Or"))
  old_details: Details = Map.of_pairs([("region", Value.text(was)), ("alcohol", Value.number(13))])
  details: Details = Map.of_pairs([("region", Value.text(typed)), ("alcohol", Value.number(13))])
  expect WineV1 { name: was, details: old_details }.upgraded() == Wine { name: typed, details }

  prices = Prices { shop: 20 }
  bottle = BottleV1 {
    wine_id: "w",
    vintage: 2020,
    size: was,
    details: old_details,
    stock: 6,
    prices,
  }

  expect bottle.upgraded()
    == Bottle { wine_id: "w", vintage: 2020, size: typed, details, stock: 6, prices }

  region = FieldV1 { kind: :choice, order: [was, Label("Jura"), typed], prefix: "(", suffix: ")" }
  expect region.upgraded()
    == Field { kind: :choice, order: [typed, Label("Jura")], prefix: "(", suffix: ")" }

  layout = TemplateV1 { title: was, customer: :shop, filters: filters_on(was), min_stock: 6 }
  expect layout.upgraded()
    == Template { title: typed, customer: :shop, filters: filters_on(typed), min_stock: 6 }
}

fn filters_on(region: Label) -> Map<Text, Filter> {
  Map.of_pairs([
    ("region", Filter { any_of: [Value.text(region)], none_of: [Value.text(region)] }),
    ("vintage", Filter { min: 2015 }),
  ])
}

test "a saved name that has nothing to see is still read" {
  blank = saved("\u{3164}")
  expect WineV1 { name: blank, details: Map() }.upgraded().name == blank
}
