// Reads generated lists as a customer would, from their printed text, and holds them against the
// cellar. What's expected is worked out here from the spec's words, and not by the code's helpers.
import json
import /src/cellar { Bottle, Prices, Wine }
import /src/field { Details, Name, Number, Value }
import /src/label { Label }
import /src/template { Customer, Filter, PageSize, Template }
import ./price_list { PriceList }
import ./samples
import ./selection { Item }

// Each field's values as they're printed, in the order that a list has to put them in, given the
// orderings in `samples.schema`. Each is one word, which no other field has. There are few, so that
// bottles often share them, and "" stands for no value.
table Topic | words: [Str] {
  region    | ["Loire", "Bourgogne", "alsace", "Jura", ""]
  colour    | ["Blanc", "Rouge", ""]
  producer  | ["Égly", "Huet", ""]
  alcohol   | ["9,5°", "12°", "12,125°", ""]
  size      | ["Demie", "Magnum", "Clavelin"]
  vintage   | ["2019", "2020", "2021", "NM"]
  name      | ["d'Yquem", "Échezeaux", "Fixin"]
}

type Pick = Int where 0 <= it <= 4
type Count = Int where 0 <= it <= 3

fn Topic.word(self, pick: Pick) -> Str { @words[pick % @words.size] }

fn number_in(word: Str) -> Number? {
  json.try_decode<Number>(word.trim_suffix("°").replace(",", "."))
}

fn value_of(word: Str) -> Value {
  if number_in(word) is some(number) { :number(number) } else { :text(Label(word)) }
}

data DrawnBottle {
  vintage: Pick,
  size: Pick,
  colour: Pick?,
  alcohol: Pick?,
  sold: Count,
  lacks_price_for: Customer?,
  has_own_price: [Bool; 3],
}

data DrawnWine {
  name: Pick,
  region: Pick,
  colour: Pick,
  producer: Pick,
  alcohol: Pick,
  bottles: List<DrawnBottle>,
}

data DrawnFilter { any_of: List<Pick>?, none_of: Pick?, min: Pick?, max: Pick? }
type DrawnFilters = Map<Topic, DrawnFilter> where it.size <= 2

fn DrawnFilter.as_sent(self, topic: Topic) -> Filter {
  Filter {
    any_of: @any_of.map(picks => values_of(topic, picks.first_items(200))),
    none_of: if @none_of is some(pick) { values_of(topic, [pick]) } else { [] },
    min: limit_of(topic, @min),
    max: limit_of(topic, @max),
  }
}

fn values_of(topic: Topic, picks: [Pick]) -> List<Value> {
  picks.filter(pick => topic.word(pick) != "").map(pick => value_of(topic.word(pick)))
}

fn limit_of(topic: Topic, pick: Pick?) -> Number? { number_in(topic.word(try pick)) }

// The words that the filter lets through. It goes by their places in the table, and not by the
// numbers that they stand for.
fn DrawnFilter.allowed(self, topic: Topic) -> List<Text> {
  var words: List<Text> = topic.words.map(word => "{word}")
  if @any_of is some(picks) {
    words.retain(
      word => word != "" and picks.first_items(200).any(pick => topic.word(pick) == word)
    )
  }

  if @none_of is some(pick) { words.retain(word => word == "" or word != topic.word(pick)) }
  if @min is some(pick) and limit_of(topic, pick) is not none {
    words.retain(word => number_in(word) is not none)
    words.retain(word => topic.place(word) >= topic.place(topic.word(pick)))
  }

  if @max is some(pick) and limit_of(topic, pick) is not none {
    words.retain(word => topic.place(word) <= topic.place(topic.word(pick)))
  }

  words
}

fn Topic.place(self, word: Str) -> Int { @words.find(word) else panic("it's in the table") }

type Use = described | grouped | hidden
type Width = Int where 40 <= it <= 60
type Height = Int where 6 <= it <= 20

// A bottle that the template asks for. Its `facts` are words of the table, by their field's name.
// `wine_facts` are those that its wine was given.
data Expected {
  id: Text,
  wine_id: Text,
  facts: Map<Text, Text>,
  wine_facts: Map<Text, Text>,
  price: Text?,
}

fn Expected.word(self, topic: Topic) -> Str { @facts.get(topic.name) else "" }

fn with_facts(take facts: Map<Text, Text>, picks: [(Topic, Pick?)]) -> Map<Text, Text> {
  for (topic, drawn) in picks {
    if drawn is some(pick) and topic.word(pick) != "" { facts[topic.name] = topic.word(pick) }
  }

  facts
}

fn as_details(facts: Map<Text, Text>) -> Details {
  Map.of_pairs(facts.map((name, word) => (name, value_of(word))))
}

fn stock_cellar(
  wines: [DrawnWine],
  filters: DrawnFilters,
  layout: Template,
) -> (List<Item>, List<Expected>) {
  var items = List<Item>(), expected = List<Expected>()
  for number, drawn in wines {
    common = with_facts(Map(), [
      (:region, drawn.region),
      (:colour, drawn.colour),
      (:producer, drawn.producer),
      (:alcohol, drawn.alcohol),
    ])
    wine = Wine { name: Label(Topic.name.word(drawn.name)), details: as_details(common) }
    for kind in drawn.bottles {
      n = items.size + 1
      (id, wine_id) = ("b{n}", "w{number.zero_pad(6)}")
      own: List<(Topic, Pick?)> = [(:colour, kind.colour), (:alcohol, kind.alcohol)]
      bottle = Bottle {
        wine_id,
        vintage: Topic.vintage.word(kind.vintage).to_int(),
        size: Label(Topic.size.word(kind.size)),
        details: as_details(with_facts(Map(), own)),
        stock: 3 - kind.sold,
        prices: kind.prices(n),
      }

      items.push(Item(id, bottle, wine))
      facts = with_facts(
        common,
        own + [(:name, drawn.name), (:size, kind.size), (:vintage, kind.vintage)],
      )
      price = "{kind.euros(n, layout.customer)},0{Int(layout.customer) + 1}"
      is_priced = kind.lacks_price_for != layout.customer
      wanted = Expected {
        id,
        wine_id,
        facts,
        wine_facts: common,
        price: if is_priced { price } else { none },
      }

      if bottle.stock >= layout.min_stock
          and filters.all((topic, filter) => filter.allowed(topic).has(wanted.word(topic))) {
        expected.push(wanted)
      }
    }
  }

  (items, expected)
}

// The euros tell apart the bottles that have a price of their own.
fn DrawnBottle.euros(self, n: Int, customer: Customer) -> Int {
  if @has_own_price[Int(customer)] { n % 1000 } else { 999 }
}

// The cents tell the customers apart.
fn DrawnBottle.price(self, n: Int, customer: Customer) -> cellar.Price? {
  if @lacks_price_for == customer { return none }
  cellar.Euros.units(@euros(n, customer) * 100 + Int(customer) + 1)
}

fn DrawnBottle.prices(self, n: Int) -> Prices {
  Prices {
    restaurant: @price(n, :restaurant),
    shop: @price(n, :shop),
    private: @price(n, :private),
  }
}

data SeenHeading { serial: Int, words: List<Text> }

// `line` has the ids of all the bottles on its line.
data SeenBottle {
  id: Text,
  line: List<Text>,
  page: Int,
  headings: List<SeenHeading>,
  words: List<Text>,
  price: Text,
}

fn indent_of(text: Str) -> Int { text.size - text.trim_start().size }

fn facts_in(text: Str) -> List<Text> {
  var facts = List<Text>()
  for word in text.words() {
    if not (word.starts_with(".") or word is "—" | "€" | "Non" | "précisé" | "(suite)") {
      facts.push(word.trim_suffix(","))
    }
  }

  facts
}

// A line starts with a vintage for each of its bottles, unless that's in a heading. The rest is
// said of them all.
fn said_of(place: Int, count: Int, words: [Text]) -> List<Text> {
  if not words.any(word => Topic.vintage.words.has(word)) { return words }
  [words[place]] + words[count..]
}

// Finds what each bottle is beneath by the indentation alone. All of that has to be on its page.
fn read_bottles(list: PriceList) -> List<SeenBottle> {
  var seen = List<SeenBottle>(), headings = List<SeenHeading>(), serial = 0
  for page in list.pages {
    if page.lines.any(line => line.kind is :index) { continue }
    lines = page.lines[2..].filter(line => not line.text.is_empty())
    var at = 0, depths_on_page = Set<Int>()
    while at < lines.size {
      indent = indent_of(lines[at].text)
      var text = copy lines[at].text
      at += 1
      while at < lines.size and indent_of(lines[at].text) == indent + 4 {
        text += lines[at].text
        at += 1
      }

      words = facts_in(text)
      if text.ends_with("€") {
        expect depths_on_page.size == headings.size
        ids = lines[at - 1].bottle_ids
        expect not ids.is_empty()
        for place, id in ids {
          seen.push(SeenBottle {
            id,
            line: ids,
            page: page.number,
            headings,
            words: said_of(place, ids.size, words[..words.size - 1]),
            price: words[words.size - 1],
          })
        }
      } else if text.ends_with("(suite)") {
        expect headings[indent / 2].words == words
        depths_on_page.add(indent / 2)
      } else {
        serial += 1
        headings.truncate(indent / 2)
        headings.push(SeenHeading { serial, words })
        depths_on_page.add(indent / 2)
      }
    }

    expect page.lines[page.lines.size - 1].text.ends_with("€")
  }

  seen
}

fn expected_for(bottle: SeenBottle, expected: [Expected]) -> Expected {
  expected.first_where(wanted => wanted.id == bottle.id) else panic("it shouldn't be listed")
}

fn check_bottles(seen: [SeenBottle], expected: [Expected], layout: Template) {
  expect seen.map(bottle => bottle.id).sorted() == expected.map(wanted => wanted.id).sorted()
  shown = Set.of(layout.group_by + layout.describe + ["name", "vintage", "size"])
  for bottle in seen {
    wanted = expected_for(bottle, expected)
    expect bottle.price == wanted.price

    // All that's said of the bottle is true, nothing is missing, and nothing is said twice.
    said = bottle.headings.flat_map(heading => heading.words) + bottle.words
    expect said.sorted() == shown.filter_map(name => copy wanted.facts.get(name)).sorted()

    expect bottle.headings.size == layout.group_by.size + 1
    for depth, heading in bottle.headings {
      // A heading is over its whole group, so a wine's vintages are folded together.
      group = expected.filter(other => {
        layout.group_by.first_items(depth + 1)
            .all(name => other.facts.get(name) == wanted.facts.get(name))
          and (depth < layout.group_by.size or other.wine_id == wanted.wine_id)
      })

      beneath = seen.filter(other => other.headings[depth].serial == heading.serial)
      expect beneath.map(other => other.id).sorted() == group.map(other => other.id).sorted()

      // What the whole group shares has been said by here.
      so_far = bottle.headings[..depth + 1].flat_map(above => above.words)
      for name in layout.describe {
        fact = wanted.facts.get(name) else continue
        expect so_far.has(fact) == group.all(other => other.facts.get(name) == fact)
      }
    }
  }
}

fn places(facts: Map<Text, Text>, names: [Name]) -> List<Int> {
  names.map(name => {
    topic = Topic.from_name(name) else panic("it's in the table")
    topic.place(facts.get(name) else "")
  })
}

fn check_order(seen: [SeenBottle], expected: [Expected], layout: Template) {
  // A line stands where its first bottle would.
  listed =
    seen.filter(bottle => bottle.id == bottle.line[0]).map(bottle => expected_for(bottle, expected))
  positions = listed.map(
    bottle => (
      places(bottle.facts, layout.group_by + ["name"]),
      places(bottle.wine_facts, layout.describe.filter(name => name is not "vintage" | "size")),
      bottle.wine_id,
      places(bottle.facts, ["vintage", "size"]),
    )
  )
  expect positions.is_sorted()
}

fn belong_together(one: Expected, other: Expected, layout: Template) -> Bool {
  if not layout.join_vintages { return one.id == other.id }
  shared = layout.group_by + layout.describe.filter(name => name != "vintage") + ["size"]
  one.wine_id == other.wine_id
    and one.price == other.price
    and shared.all(name => one.facts.get(name) == other.facts.get(name))
}

fn check_lines(seen: [SeenBottle], expected: [Expected], layout: Template) {
  for bottle in seen {
    wanted = expected_for(bottle, expected)
    together = expected.filter(other => belong_together(wanted, other, layout))
    expect bottle.line
      == together.sorted_by(other => places(other.facts, ["vintage"])).map(other => other.id)
  }
}

// Whether two bottles are under the same groups' headings, and their wines' say the same.
fn read_alike(one: SeenBottle, other: SeenBottle) -> Bool {
  wine = one.headings.size - 1
  one.headings[..wine] == other.headings[..wine]
    and one.headings[wine].words == other.headings[wine].words
}

fn check_look_alike(list: PriceList, seen: [SeenBottle], expected: [Expected]) {
  var wanted = List<List<Text>>()
  for at, bottle in seen {
    if seen[..at].any(earlier => read_alike(earlier, bottle)) { continue }
    var wines = List<Text>()
    for other in seen {
      if read_alike(other, bottle) { wines.push_unique(expected_for(other, expected).wine_id) }
    }

    if wines.size > 1 { wanted.push(wines) }
  }

  expect list.look_alike == wanted
}

const index_order: List<Text> = [
  "12,125°", "12°", "9,5°", "d'Yquem", "Échezeaux", "Égly", "Fixin", "Huet",
]

fn check_index(list: PriceList, seen: [SeenBottle], expected: [Expected], layout: Template) {
  var wanted = Map<Text, List<Int>>()
  for bottle in seen {
    for name in layout.index_by {
      facts = expected_for(bottle, expected).facts
      if facts.get(name) is some(term) { wanted.get_or_insert(term, []).push_unique(bottle.page) }
    }
  }

  expect list.index.size == wanted.size
    and list.index.all(entry => wanted.get(entry.term) == entry.pages)

  expect list.index.map(entry => entry.term) == index_order.filter(term => wanted.has(term))

  var printed = Map<Text, List<Int>>(), term = ""
  for line in list.pages.flat_map(page => page.lines).filter(line => line.kind is :index) {
    for word in facts_in(line.text).filter(word => word != ":") {
      (first, last) = word.cut('-')
      if first.to_int() is some(from) {
        for page in from..=(last?.to_int() else from) { printed.get_or_insert(term, []).push(page) }
      } else {
        term = word
      }
    }
  }

  expect printed == wanted
}

test "a printed list is true to the cellar" (
  wines: List<DrawnWine>,
  field_uses: [Use; 7],
  outermost: Pick,
  filters: DrawnFilters,
  min_stock: Count,
  customer: Customer,
  width: Width,
  height: Height,
) {
  var layout = Template {
    title: Label("Tarif"),
    customer,
    min_stock,
    index_by: ["name", "producer", "alcohol"],
    page: PageSize { width, lines: height },
    join_vintages: each(false, true),
  }

  for at, field_use in field_uses {
    name: Name = Topic.all[(outermost + at) % Topic.all.size].name
    if name == "name" { continue }
    if field_use is :grouped and layout.group_by.size < 4 { layout.group_by.push(name) }
    if field_use is :described { layout.describe.push(name) }
  }

  for topic, filter in filters { layout.filters[topic.name] = filter.as_sent(topic) }

  (items, asked_for) = stock_cellar(wines, filters, layout)
  expected = asked_for.filter(wanted => wanted.price is not none)
  list = price_list.make(items, layout, samples.schema()) catch price_list.PageTooShort(short) {
    // A refusal has to ask for just the height that's needed.
    layout.page.lines = short.lines_needed - 1
    expect price_list.make(items, layout, samples.schema()) fails price_list.PageTooShort { .. }
    layout.page.lines = short.lines_needed
    price_list.make(items, layout, samples.schema())
  }

  for at, page in list.pages {
    expect page.number == at + 1 and page.lines[0].text.ends_with(" p. {at + 1}")
    expect page.lines.size <= layout.page.lines
    expect page.lines.all(line => line.text.char_count() <= width)
    expect page.lines[page.lines.size - 1].kind is :bottle | :index
  }

  seen = read_bottles(list)
  check_bottles(seen, expected, layout)
  check_lines(seen, expected, layout)
  check_order(seen, expected, layout)
  check_index(list, seen, expected, layout)
  check_look_alike(list, seen, expected)
  expect list.unpriced == asked_for.filter(wanted => wanted.price is none).map(wanted => wanted.id)

  // The plain text has the same lines, on the same pages.
  page_texts = list.plain_text().split('\u{c}').filter(text => text != "")
  expect page_texts.map(text => text.lines().join("|"))
    == list.pages.map(page => page.lines.map(line => line.text).join("|"))
}
