import ./samples { item }

// For each bottle, the fields that are shown in each of its headings, and then on its own line.
fn placements(items: [Item], more: Str) -> List<Text> {
  layout = samples.layout_with(more)
  entries(selection.offers(items, layout), layout).map(entry => {
    levels = entry.headings.map(heading => heading.details) + [entry.own_details(layout)]
    levels.map(details => details.map(detail => detail.name).join(",")).join("/")
  })
}

test "a detail rises to the highest heading that it's true of" {
  items = [
    item("a", "1", `"region":"Loire","colour":"Blanc","producer":"Huet","alcohol":12`),
    item("b", "1", `"region":"Loire","colour":"Blanc","producer":"Huet","alcohol":13`),
    item("c", "2", `"region":"Loire","colour":"Blanc","producer":"Joly","alcohol":13`),
    item("d", "3", `"region":"Jura","colour":"Rouge","producer":"Rolet"`),
  ]
  expect placements(items, `"group_by":["region"],"describe":["colour","producer","alcohol"]`) == [
    "colour/producer/alcohol", "colour/producer/alcohol", "colour/producer,alcohol/",
    "colour,producer//",
  ]
}

test "one bottle without a detail keeps it out of the heading" {
  (known, unknown) = (item("a", "1", `"alcohol":12`), item("b", "1", ""))
  expect placements([known, unknown], `"describe":["alcohol"]`) == ["/alcohol", "/"]
  expect placements([unknown, known], `"describe":["alcohol"]`) == ["/", "/alcohol"]
}

test "vintage and size stay on the bottle's line, unless the template names them" {
  items = [item("a", "1", `"vintage":2020,"size":"75 cl"`)]
  expect placements(items, `"describe":[]`) == ["/vintage,size"]
  expect placements(items, `"describe":["size"]`) == ["size/vintage"]
  expect placements(items, `"group_by":["vintage"]`) == ["//size"]
}
