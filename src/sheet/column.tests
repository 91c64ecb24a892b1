fn schema() -> Schema {
  Schema([
    ("size", Frozen.of(Field { kind: :choice, order: [Label("75 cl")] })),
    ("producer", Frozen.of(Field {})),
    ("alcohol", Frozen.of(Field { kind: :number })),
    ("colour", Frozen.of(Field { kind: :choice, order: [Label("Rosé")] })),
  ])
}

fn named(heading: Str) -> Column {
  all(schema()).first_where(each => each.heading() == heading) else panic("it's a column")
}

test "a cell is tidied, changes its own column alone, and is removed by an empty one" {
  (heading, written, fetched) = each(
    ("name", " Clos  d’Or", "Clos d'Or"),
    ("name", "'=Brut", "'=Brut"),
    ("name", "’t Hoogh", "''t Hoogh"),
    ("vintage", "2019 ", "2019"),
    ("size", "75\u{a0}cl", "75 cl"),
    ("stock", "1000000", "1000000"),
    ("price.restaurant", "18.5", "18,50"),
    ("price.shop", "9,90", "9,90"),
    ("price.private", "1000000", "1000000,00"),
    ("wine.alcohol", "-12.500", "-12,5"),
    ("bottle.alcohol", "123456789012,5", "'123456789012,5"),
    ("wine.producer", "12.50", "'12.50"),
    ("bottle.colour", "Rose\u{301}", "Rosé"),
  )
  var row = Row {}
  row.set(named(heading), written, schema())
  for other in all(schema()) {
    expect row.cell(other) == if other.heading() == heading { fetched } else { "" }
  }

  row.set(named(heading), "", schema())
  expect row == Row {}
}

test "a cell is refused if a request with its value would be" {
  (heading, written) = each(
    ("name", " "),
    ("name", "two\nlines"),
    ("vintage", "NM"),
    ("vintage", "999"),
    ("size", "Magnum"),
    ("stock", "-1"),
    ("stock", "1000001"),
    ("price.shop", "0"),
    ("wine.alcohol", "12,5 %"),
    ("wine.colour", "rosé"),
    ("bottle.producer", "\u{200b}"),
  )
  var row = Row {}
  expect row.set(named(heading), written, schema()) fails BadCell { .. }
}

test "text that was saved untidied stays as it is" {
  saved = Label.read_saved(each("Clos d’Or", "\u{200b}", "=a  b")) else panic("any text is read")
  var row = Row { name: saved }
  row.set(:name, row.cell(:name), schema())
  expect row.name == saved
}
