// Builds the cellars and templates that the tests of lists use.
import json
import /src/cellar { Prices }
import /src/field { Details }
import /src/template { Template }
import ./selection { Item }

// A restaurants' template, with more members of its JSON.
pub fn layout_with(more: Str) -> Template {
  json.decode_strict<Template>(`{"title":"Tarif","customer":"restaurant",` + more + "}")
}

// A bottle that's in stock and has a price for restaurants. `values` has the members of a JSON
// object, and so has `wine_details`.
pub fn item(bottle_id: Str, wine_id: Str, values: Str, wine_details: Str = "") -> Item {
  Item {
    bottle_id,
    wine_id,
    values: Frozen.of(json.decode<Details>("\{{values}}")),
    wine_details: Frozen.of(json.decode<Details>("\{{wine_details}}")),
    stock: 6,
    prices: Prices { restaurant: 10 },
  }
}

pub fn schema() -> field.Schema {
  defined: List<(Text, Text)> = [
    ("region", `{"order":["Champagne","Loire","Bourgogne"]}`),
    ("colour", `{}`),
    ("producer", `{}`),
    ("alcohol", `{"kind":"number","suffix":"°"}`),
    ("size", `{"order":["Demie","75 cl","Magnum"]}`),
  ]
  field.Schema(defined.map(((name, body)) => (name, Frozen.of(json.decode<field.Field>(body)))))
}
