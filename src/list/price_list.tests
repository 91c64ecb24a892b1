import /src/field { Field }
import ./samples { item, layout_with }

fn small_cellar() -> List<Item> {
  vouvray = `"name":"Vouvray","region":"Loire","colour":"Blanc","producer":"Huet",`
  [
    item("a", "1", vouvray + `"vintage":2020,"size":"Magnum"`),
    item("b", "2", `"name":"Ratafia","vintage":"NM","size":"Demie"`),
    item("c", "1", vouvray + `"vintage":2020,"size":"75 cl"`),
    item(
      "d",
      "3",
      `"name":"Anjou","region":"Loire","colour":"Blanc","producer":"Joly","vintage":2021,"size":"75 cl"`,
    ),
    item("e", "1", vouvray + `"vintage":2018,"size":"75 cl"`),
  ]
}

const by_region =
  `"group_by":["region"],"describe":["colour","producer","size"],"page":{"width":40,"lines":8}`

test "a small list, in full" {
  list = make(small_cellar(), layout_with(by_region), samples.schema())
  expect list.plain_text() == """
    Tarif                               p. 1
    ----------------------------------------
    Loire — Blanc
      Anjou — Joly, 75 cl
        2021 ....................... 10,00 €
      Vouvray — Huet
        2018, 75 cl ................ 10,00 €
        2020, 75 cl ................ 10,00 €
    \u{c}Tarif                               p. 2
    ----------------------------------------
    Loire — Blanc (suite)
      Vouvray — Huet (suite)
        2020, Magnum ............... 10,00 €
    \u{c}Tarif                               p. 3
    ----------------------------------------
    Non précisé — Demie
      Ratafia
        NM ......................... 10,00 €
    \u{c}Tarif                               p. 4
    ----------------------------------------
    Index
      Anjou : 1
      Ratafia : 3
      Vouvray : 1-2

    """
}

test "a list of nothing has no pages" {
  expect make([], layout_with(by_region), samples.schema()).pages.is_empty()
}

test "the index has the fields that the template asks for, or there's none" {
  by_two = make(
    small_cellar(),
    layout_with(by_region + `,"index_by":["producer","size"]`),
    samples.schema(),
  )
  expect by_two.index.map(entry => "{entry.term} {entry.pages}")
    == ["75 cl [1]", "Demie [3]", "Huet [1, 2]", "Joly [1]", "Magnum [2]"]

  without = make(small_cellar(), layout_with(by_region + `,"index_by":[]`), samples.schema())
  expect without.index.is_empty() and without.pages.size == 3
}

// A prefix, a value and a suffix, which together read as "Clos d'Été".
const affixes: List<(Text, Text, Text)> = [
  ("Clos ", "d'Été", ""),
  ("Clos\u{a0}", "d'Été", " "),
  (" Clos  ", "d'Été", "\u{200b}"),
  ("", "Clos", "\u{202f}d'E\u{301}te\u{301}"),
  ("Clos d’", "Été", ""),
]

test "however prefixes and suffixes are written, a reader finds a term's pages in one entry" (
  picks: [u8; 2],
) {
  var schema = samples.schema()
  var items: List<Item> = [item("a", "a", `"name":"Clos d'Été"`)]
  for at, name in ["producer", "region"] {
    (prefix, value, suffix) = affixes[Int(picks[at]) % affixes.size]
    schema.fields[name] = Frozen.of(Field { prefix, suffix })
    items.push(item(name, name, "\"name\":\"Vin {at}\",\"{name}\":\"{value}\""))
  }

  layout =
    layout_with(`"group_by":["name"],"index_by":["name","producer","region"],"page":{"lines":6}`)
  list = make(items, layout, schema)
  expect list.pages[3].lines[3..].map(line => line.text)
    == ["  Clos d'Été : 1-3", "  Vin 0 : 2", "  Vin 1 : 3"]
}
