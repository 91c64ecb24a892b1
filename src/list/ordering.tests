import ./samples { item }
import ./selection { Item }

fn sorted_ids(items: [Item], more: Str) -> Text {
  layout = samples.layout_with(more)
  var offers = selection.offers(items, layout)
  sort(edit offers, layout, samples.schema())
  offers.map(offer => offer.item.bottle_id).join("")
}

test "regions follow the owner's order, then the alphabet, and a missing one is last" {
  items = [
    item("e", "1", ""),
    item("d", "2", `"region":"Jura"`),
    item("c", "3", `"region":"Alsace"`),
    item("b", "4", `"region":"Bourgogne"`),
    item("a", "5", `"region":"Loire"`),
  ]
  expect sorted_ids(items, `"group_by":["region"]`) == "abcde"
}

test "names are sorted as in French" {
  items = [
    item("e", "1", `"name":"Pomerol"`),
    item("d", "2", `"name":"Œil de Perdrix"`),
    item("c", "3", `"name":"Fixin"`),
    item("b", "4", `"name":"Échezeaux"`),
    item("a", "5", `"name":"d'Yquem"`),
  ]
  expect sorted_ids(items, `"group_by":[]`) == "abcde"
}

test "a wine's bottles stay together, by vintage and then size, beside a wine of the same name" {
  items = [
    item("e", "2", `"name":"Brut","vintage":2015,"size":"75 cl"`),
    item("d", "1", `"name":"Brut","vintage":"NM","size":"Demie"`),
    item("c", "1", `"name":"Brut","vintage":2018,"size":"75 cl"`),
    item("b", "1", `"name":"Brut","vintage":2018,"size":"Demie"`),
    item("a", "1", `"name":"Brut","vintage":2012,"size":"Magnum"`),
  ]
  expect sorted_ids(items, `"group_by":[]`) == "abcde"
}

test "a bottle's own detail doesn't move its wine, or split it" {
  (huet, joly) = (`"producer":"Huet"`, `"producer":"Joly"`)
  items = [
    item("c", "1", `"name":"Brut","producer":"Aubry"`, wine_details: joly),
    item("b", "2", `"name":"Brut","vintage":2018,` + huet, wine_details: huet),
    item("a", "2", `"name":"Brut","vintage":2012,"producer":"Rolet"`, wine_details: huet),
  ]
  expect sorted_ids(items, `"describe":["vintage","producer"]`) == "abc"
}
