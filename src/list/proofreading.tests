// Reads generated lists as a customer would, from their printed text, and holds them against the
// cellar. What's expected is worked out here from the spec's words, and not by the code's helpers.
import json
import /src/cellar { Bottle, Prices, Wine }
import /src/field { Details, Name }
import /src/label { Label }
import /src/template { Customer, PageSize, Template }
import ./price_list { PriceList }
import ./samples
import ./selection { Item }

// There are few values, so that bottles often share them.
type Pick = Int where 0 <= it <= 2

data DrawnBottle {
  vintage: Pick,
  size: Pick,
  colour: Pick,
  is_sold_out: Bool,
  lacks_price_for: Customer?,
}

data DrawnWine {
  name: Pick,
  region: Pick,
  colour: Pick,
  producer: Pick,
  bottles: List<DrawnBottle>,
}

type Use = described | grouped | hidden
type Width = Int where 40 <= it <= 60
type Height = Int where 6 <= it <= 20

const usable: List<Name> = ["region", "colour", "producer", "size", "vintage"]

// A bottle that should be listed. Each of its facts is one word, which no other field has.
data Expected { id: Text, wine_id: Text, facts: Map<Text, Text>, price: Text }

fn with_fact(take facts: Map<Text, Text>, name: Str, pick: Pick) -> Map<Text, Text> {
  if pick < 2 { facts[name] = "{name}-n°{pick}" }
  facts
}

fn as_details(facts: Map<Text, Text>) -> Details { json.decode<Details>(json.encode(facts)) }

fn stock_cellar(wines: [DrawnWine], customer: Customer) -> (List<Item>, List<Expected>) {
  var items = List<Item>(), expected = List<Expected>()
  for number, drawn in wines {
    common = with_fact(
      with_fact(with_fact(Map(), "region", drawn.region), "colour", drawn.colour),
      "producer",
      drawn.producer,
    )
    wine = Wine { name: Label("Cuvée-{drawn.name}"), details: as_details(common) }
    for kind in drawn.bottles {
      n = items.size + 1
      (id, wine_id) = ("b{n}", "w{number}")
      bottle = Bottle {
        wine_id,
        vintage: if kind.vintage < 2 { 2020 + kind.vintage } else { none },
        size: Label("{kind.size + 1}L"),
        details: as_details(with_fact(Map(), "colour", kind.colour)),
        stock: if kind.is_sold_out { 0 } else { 1 },
        prices: prices_of(n, kind.lacks_price_for),
      }

      items.push(Item(id, bottle, wine))
      if kind.is_sold_out or kind.lacks_price_for == customer { continue }

      var facts = with_fact(common, "colour", kind.colour)
      facts["name"] = wine.name.words
      facts["size"] = bottle.size.words
      facts["vintage"] = if bottle.vintage is some(year) { "{year}" } else { "NM" }
      expected.push(Expected { id, wine_id, facts, price: "{n % 1000},0{Int(customer) + 1}" })
    }
  }

  (items, expected)
}

// The euros tell the bottles apart, and the cents tell the customers apart.
fn prices_of(n: Int, missing: Customer?) -> Prices {
  cents = n % 1000 * 100
  Prices {
    restaurant: if missing == :restaurant { none } else { cellar.Euros.units(cents + 1) },
    shop: if missing == :shop { none } else { cellar.Euros.units(cents + 2) },
    private: if missing == :private { none } else { cellar.Euros.units(cents + 3) },
  }
}

data SeenHeading { serial: Int, words: List<Text> }
data SeenBottle { id: Text, page: Int, headings: List<SeenHeading>, words: List<Text>, price: Text }

fn indent_of(text: Str) -> Int { text.size - text.trim_start().size }

fn facts_in(text: Str) -> List<Text> {
  var facts = List<Text>()
  for word in text.words() {
    if not (word.starts_with(".") or word is "—" | "€" | "Non" | "précisé" | "(suite)") {
      facts.push(word.trim_suffix(","))
    }
  }

  facts
}

// Finds what each bottle is beneath by the indentation alone.
fn read_bottles(list: PriceList) -> List<SeenBottle> {
  var seen = List<SeenBottle>(), headings = List<SeenHeading>(), serial = 0
  for page in list.pages {
    if page.lines.any(line => line.kind is :index) { continue }
    lines = page.lines[2..].filter(line => not line.text.is_empty())
    var at = 0
    while at < lines.size {
      indent = indent_of(lines[at].text)
      var text = copy lines[at].text
      at += 1
      while at < lines.size and indent_of(lines[at].text) == indent + 4 {
        text += lines[at].text
        at += 1
      }

      words = facts_in(text)
      if text.ends_with("€") {
        id = lines[at - 1].bottle_id else panic("a price has no bottle")
        seen.push(SeenBottle {
          id,
          page: page.number,
          headings,
          words: words[..words.size - 1],
          price: words[words.size - 1],
        })
      } else if text.ends_with("(suite)") {
        expect headings[indent / 2].words == words
      } else {
        serial += 1
        headings.truncate(indent / 2)
        headings.push(SeenHeading { serial, words })
      }
    }

    expect page.lines[page.lines.size - 1].text.ends_with("€")
  }

  seen
}

fn expected_for(bottle: SeenBottle, expected: [Expected]) -> Expected {
  expected.first_where(wanted => wanted.id == bottle.id) else panic("it shouldn't be listed")
}

fn check_bottles(seen: [SeenBottle], expected: [Expected], layout: Template) {
  expect seen.map(bottle => bottle.id).sorted() == expected.map(wanted => wanted.id).sorted()
  shown = Set.of(layout.group_by + layout.describe + ["name", "vintage", "size"])
  for bottle in seen {
    wanted = expected_for(bottle, expected)
    expect bottle.price == wanted.price

    // All that's said of the bottle is true, nothing is missing, and nothing is said twice.
    said = bottle.headings.flat_map(heading => heading.words) + bottle.words
    expect said.sorted() == shown.filter_map(name => copy wanted.facts.get(name)).sorted()

    expect bottle.headings.size == layout.group_by.size + 1
    for depth, heading in bottle.headings {
      // A heading is over its whole group, so a wine's vintages are folded together.
      group = expected.filter(other => {
        layout.group_by.first_items(depth + 1)
            .all(name => other.facts.get(name) == wanted.facts.get(name))
          and (depth < layout.group_by.size or other.wine_id == wanted.wine_id)
      })

      beneath = seen.filter(other => other.headings[depth].serial == heading.serial)
      expect beneath.map(other => other.id).sorted() == group.map(other => other.id).sorted()

      // What the whole group shares has been said by here.
      so_far = bottle.headings[..depth + 1].flat_map(above => above.words)
      for name in layout.describe {
        fact = wanted.facts.get(name) else continue
        expect so_far.has(fact) == group.all(other => other.facts.get(name) == fact)
      }
    }
  }
}

fn check_index(list: PriceList, seen: [SeenBottle], expected: [Expected], layout: Template) {
  var wanted = Map<Text, List<Int>>()
  for bottle in seen {
    for name in layout.index_by {
      facts = expected_for(bottle, expected).facts
      if facts.get(name) is some(term) { wanted.get_or_insert(term, []).push_unique(bottle.page) }
    }
  }

  expect list.index.size == wanted.size
    and list.index.all(entry => wanted.get(entry.term) == entry.pages)

  var printed = Map<Text, List<Int>>(), term = ""
  for line in list.pages.flat_map(page => page.lines).filter(line => line.kind is :index) {
    for word in facts_in(line.text).filter(word => word != ":") {
      (first, last) = word.cut('-')
      if first.to_int() is some(from) {
        for page in from..=(last?.to_int() else from) { printed.get_or_insert(term, []).push(page) }
      } else {
        term = word
      }
    }
  }

  expect printed == wanted
}

test "a printed list is true to the cellar" (
  wines: List<DrawnWine>,
  field_uses: [Use; 5],
  customer: Customer,
  width: Width,
  height: Height,
) {
  var layout = Template {
    title: Label("Tarif"),
    customer,
    index_by: ["name", "producer"],
    page: PageSize { width, lines: height },
  }

  for at, name in usable {
    if field_uses[at] is :grouped and layout.group_by.size < 4 { layout.group_by.push(name) }
    if field_uses[at] is :described { layout.describe.push(name) }
  }

  (items, expected) = stock_cellar(wines, customer)
  list = price_list.make(items, layout, samples.schema()) catch price_list.PageTooShort(short) {
    // A refusal has to ask for just the height that's needed.
    layout.page.lines = short.lines_needed - 1
    expect price_list.make(items, layout, samples.schema()) fails price_list.PageTooShort { .. }
    layout.page.lines = short.lines_needed
    price_list.make(items, layout, samples.schema())
  }

  for at, page in list.pages {
    expect page.number == at + 1 and page.lines[0].text.ends_with(" p. {at + 1}")
    expect page.lines.size <= layout.page.lines
    expect page.lines.all(line => line.text.char_count() <= width)
    expect page.lines[page.lines.size - 1].kind is :bottle | :index
  }

  seen = read_bottles(list)
  check_bottles(seen, expected, layout)
  check_index(list, seen, expected, layout)
}
