import ./samples { item, layout_with }

fn small_cellar() -> List<Item> {
  vouvray = `"name":"Vouvray","region":"Loire","colour":"Blanc","producer":"Huet",`
  [
    item("a", "1", vouvray + `"vintage":2020,"size":"Magnum"`),
    item("b", "2", `"name":"Ratafia","vintage":"NM","size":"Demie"`),
    item("c", "1", vouvray + `"vintage":2020,"size":"75 cl"`),
    item(
      "d",
      "3",
      `"name":"Anjou","region":"Loire","colour":"Blanc","producer":"Joly","vintage":2021,"size":"75 cl"`,
    ),
    item("e", "1", vouvray + `"vintage":2018,"size":"75 cl"`),
  ]
}

const by_region =
  `"group_by":["region"],"describe":["colour","producer","size"],"page":{"width":40,"lines":8}`

test "a small list, in full" {
  list = make(small_cellar(), layout_with(by_region), samples.schema())
  expect list.plain_text() == """
    Tarif                               p. 1
    ----------------------------------------
    Loire — Blanc
      Anjou — Joly, 75 cl
        2021 ....................... 10,00 €
      Vouvray — Huet
        2018, 75 cl ................ 10,00 €
        2020, 75 cl ................ 10,00 €
    \u{c}Tarif                               p. 2
    ----------------------------------------
    Loire — Blanc (suite)
      Vouvray — Huet (suite)
        2020, Magnum ............... 10,00 €
    \u{c}Tarif                               p. 3
    ----------------------------------------
    Non précisé — Demie
      Ratafia
        NM ......................... 10,00 €
    \u{c}Tarif                               p. 4
    ----------------------------------------
    Index
      Anjou : 1
      Ratafia : 3
      Vouvray : 1-2

    """
}

test "a list of nothing has no pages" {
  expect make([], layout_with(by_region), samples.schema()).pages.is_empty()
}

test "the index has the fields that the template asks for, or there's none" {
  by_two = make(
    small_cellar(),
    layout_with(by_region + `,"index_by":["producer","size"]`),
    samples.schema(),
  )
  expect by_two.index.map(entry => "{entry.term} {entry.pages}")
    == ["75 cl [1]", "Demie [3]", "Huet [1, 2]", "Joly [1]", "Magnum [2]"]

  without = make(small_cellar(), layout_with(by_region + `,"index_by":[]`), samples.schema())
  expect without.index.is_empty() and without.pages.size == 3
}
